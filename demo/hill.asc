ncols 96
nrows 48
xllcorner 468000
yllcorner 4398000
cellsize 4
NODATA_value -9999
2411.13 2411.18 2411.23 2411.28 2411.33 2411.38 2411.44 2411.50 2411.58 2411.66 2411.76 2411.87 2412.02 2412.19 2412.40 2412.65 2413.08 2413.84 2414.40 2414.80 2415.21 2415.61 2416.00 2416.34 2416.63 2416.83 2416.95 2416.98 2416.91 2416.76 2416.54 2416.27 2415.96 2415.65 2415.34 2415.05 2414.79 2414.58 2414.40 2414.27 2414.20 2414.24 2414.36 2414.57 2414.84 2415.18 2415.58 2416.02 2416.51 2417.04 2417.61 2418.20 2418.82 2419.47 2420.13 2420.81 2421.50 2422.20 2422.91 2423.61 2424.32 2425.01 2425.70 2426.38 2427.04 2427.68 2428.30 2428.89 2429.45 2429.97 2430.46 2430.91 2431.32 2431.67 2431.98 2432.23 2432.42 2432.55 2432.62 2432.67 2432.72 2432.77 2432.81 2432.86 2432.91 2432.96 2433.01 2433.05 2433.10 2433.15 2433.20 2433.25 2433.29 2433.34 2433.39 2433.44
2411.10 2411.15 2411.20 2411.25 2411.31 2411.36 2411.42 2411.49 2411.56 2411.65 2411.76 2411.89 2412.05 2412.25 2412.48 2412.77 2413.21 2414.02 2414.66 2415.12 2415.59 2416.06 2416.51 2416.90 2417.23 2417.46 2417.59 2417.61 2417.53 2417.34 2417.07 2416.75 2416.38 2416.00 2415.63 2415.29 2414.98 2414.71 2414.50 2414.33 2414.23 2414.24 2414.34 2414.52 2414.78 2415.10 2415.49 2415.92 2416.40 2416.93 2417.48 2418.07 2418.69 2419.33 2419.99 2420.67 2421.36 2422.06 2422.76 2423.47 2424.17 2424.87 2425.56 2426.24 2426.90 2427.55 2428.17 2428.76 2429.33 2429.86 2430.36 2430.82 2431.23 2431.60 2431.91 2432.17 2432.38 2432.52 2432.60 2432.65 2432.69 2432.74 2432.79 2432.84 2432.89 2432.93 2432.98 2433.03 2433.08 2433.13 2433.17 2433.22 2433.27 2433.32 2433.37 2433.41
2411.08 2411.13 2411.18 2411.23 2411.28 2411.34 2411.40 2411.47 2411.55 2411.64 2411.76 2411.90 2412.08 2412.30 2412.56 2412.88 2413.34 2414.17 2414.92 2415.44 2415.97 2416.50 2417.01 2417.45 2417.82 2418.08 2418.22 2418.24 2418.13 2417.91 2417.60 2417.22 2416.79 2416.35 2415.92 2415.52 2415.16 2414.85 2414.59 2414.40 2414.27 2414.24 2414.32 2414.48 2414.72 2415.04 2415.41 2415.84 2416.31 2416.83 2417.38 2417.97 2418.58 2419.22 2419.88 2420.55 2421.24 2421.93 2422.64 2423.34 2424.05 2424.75 2425.44 2426.12 2426.79 2427.44 2428.06 2428.66 2429.23 2429.77 2430.27 2430.74 2431.16 2431.53 2431.85 2432.12 2432.33 2432.49 2432.57 2432.62 2432.67 2432.72 2432.77 2432.81 2432.86 2432.91 2432.96 2433.01 2433.05 2433.10 2433.15 2433.20 2433.25 2433.29 2433.34 2433.39
2411.06 2411.11 2411.16 2411.21 2411.26 2411.32 2411.38 2411.45 2411.54 2411.64 2411.76 2411.91 2412.10 2412.34 2412.63 2412.99 2413.44 2414.30 2415.15 2415.73 2416.32 2416.91 2417.46 2417.96 2418.36 2418.65 2418.80 2418.81 2418.69 2418.44 2418.08 2417.65 2417.17 2416.67 2416.18 2415.73 2415.32 2414.97 2414.68 2414.46 2414.30 2414.25 2414.30 2414.45 2414.68 2414.99 2415.35 2415.77 2416.24 2416.75 2417.30 2417.88 2418.49 2419.13 2419.78 2420.46 2421.14 2421.84 2422.54 2423.25 2423.95 2424.65 2425.35 2426.03 2426.70 2427.35 2427.97 2428.58 2429.15 2429.69 2430.20 2430.67 2431.09 2431.47 2431.80 2432.08 2432.29 2432.45 2432.55 2432.60 2432.65 2432.69 2432.74 2432.79 2432.84 2432.89 2432.93 2432.98 2433.03 2433.08 2433.13 2433.17 2433.22 2433.27 2433.32 2433.37
2411.03 2411.08 2411.13 2411.18 2411.24 2411.30 2411.36 2411.43 2411.52 2411.62 2411.75 2411.92 2412.12 2412.38 2412.69 2413.07 2413.53 2414.39 2415.33 2415.98 2416.62 2417.25 2417.86 2418.39 2418.82 2419.13 2419.29 2419.30 2419.16 2418.88 2418.49 2418.02 2417.49 2416.94 2416.41 2415.90 2415.45 2415.07 2414.75 2414.50 2414.32 2414.25 2414.29 2414.43 2414.65 2414.95 2415.31 2415.72 2416.19 2416.69 2417.24 2417.82 2418.43 2419.06 2419.72 2420.39 2421.07 2421.77 2422.47 2423.18 2423.88 2424.58 2425.28 2425.96 2426.63 2427.28 2427.91 2428.52 2429.09 2429.64 2430.15 2430.62 2431.04 2431.43 2431.76 2432.04 2432.26 2432.42 2432.52 2432.57 2432.62 2432.67 2432.72 2432.77 2432.81 2432.86 2432.91 2432.96 2433.01 2433.05 2433.10 2433.15 2433.20 2433.25 2433.29 2433.34
2411.01 2411.06 2411.11 2411.16 2411.22 2411.27 2411.34 2411.41 2411.50 2411.61 2411.75 2411.92 2412.13 2412.40 2412.73 2413.13 2413.60 2414.43 2415.44 2416.16 2416.84 2417.51 2418.15 2418.71 2419.17 2419.49 2419.66 2419.67 2419.52 2419.22 2418.80 2418.29 2417.73 2417.15 2416.57 2416.04 2415.55 2415.14 2414.80 2414.53 2414.33 2414.25 2414.28 2414.41 2414.63 2414.92 2415.27 2415.69 2416.15 2416.66 2417.20 2417.78 2418.39 2419.02 2419.67 2420.34 2421.03 2421.72 2422.43 2423.13 2423.84 2424.54 2425.23 2425.92 2426.59 2427.24 2427.87 2428.47 2429.05 2429.60 2430.11 2430.58 2431.01 2431.39 2431.73 2432.01 2432.23 2432.40 2432.50 2432.55 2432.60 2432.65 2432.69 2432.74 2432.79 2432.84 2432.89 2432.93 2432.98 2433.03 2433.08 2433.13 2433.17 2433.22 2433.27 2433.32
2410.99 2411.03 2411.08 2411.14 2411.19 2411.25 2411.32 2411.39 2411.48 2411.59 2411.73 2411.91 2412.13 2412.40 2412.75 2413.16 2413.65 2414.41 2415.46 2416.27 2416.97 2417.67 2418.33 2418.91 2419.38 2419.72 2419.89 2419.90 2419.74 2419.43 2418.99 2418.46 2417.87 2417.26 2416.67 2416.11 2415.61 2415.18 2414.82 2414.54 2414.34 2414.25 2414.27 2414.40 2414.61 2414.90 2415.25 2415.66 2416.13 2416.63 2417.18 2417.76 2418.36 2419.00 2419.65 2420.32 2421.01 2421.70 2422.40 2423.11 2423.82 2424.52 2425.21 2425.89 2426.56 2427.22 2427.85 2428.45 2429.03 2429.57 2430.08 2430.56 2430.99 2431.37 2431.70 2431.98 2432.21 2432.37 2432.47 2432.53 2432.57 2432.62 2432.67 2432.72 2432.77 2432.81 2432.86 2432.91 2432.96 2433.01 2433.05 2433.10 2433.15 2433.20 2433.25 2433.29
2410.96 2411.01 2411.06 2411.11 2411.17 2411.23 2411.29 2411.37 2411.46 2411.57 2411.71 2411.89 2412.11 2412.39 2412.74 2413.15 2413.65 2414.34 2415.40 2416.29 2417.00 2417.70 2418.37 2418.96 2419.44 2419.78 2419.95 2419.96 2419.80 2419.48 2419.04 2418.50 2417.91 2417.29 2416.68 2416.12 2415.61 2415.17 2414.81 2414.53 2414.32 2414.23 2414.26 2414.38 2414.60 2414.89 2415.24 2415.66 2416.12 2416.63 2417.18 2417.75 2418.36 2419.00 2419.65 2420.32 2421.01 2421.70 2422.41 2423.11 2423.82 2424.52 2425.21 2425.90 2426.56 2427.22 2427.84 2428.45 2429.03 2429.57 2430.08 2430.55 2430.98 2431.36 2431.69 2431.97 2432.19 2432.35 2432.45 2432.50 2432.55 2432.60 2432.65 2432.69 2432.74 2432.79 2432.84 2432.89 2432.93 2432.98 2433.03 2433.08 2433.13 2433.17 2433.22 2433.27
2410.94 2410.99 2411.04 2411.09 2411.14 2411.20 2411.27 2411.34 2411.43 2411.55 2411.68 2411.86 2412.08 2412.36 2412.70 2413.11 2413.60 2414.23 2415.25 2416.22 2416.92 2417.62 2418.28 2418.86 2419.33 2419.67 2419.84 2419.85 2419.69 2419.38 2418.94 2418.41 2417.82 2417.22 2416.62 2416.06 2415.56 2415.13 2414.77 2414.49 2414.29 2414.21 2414.24 2414.37 2414.59 2414.89 2415.25 2415.66 2416.13 2416.64 2417.19 2417.77 2418.38 2419.02 2419.67 2420.35 2421.03 2421.73 2422.43 2423.14 2423.84 2424.54 2425.24 2425.92 2426.59 2427.24 2427.86 2428.47 2429.04 2429.58 2430.09 2430.55 2430.98 2431.36 2431.68 2431.96 2432.18 2432.33 2432.43 2432.48 2432.53 2432.57 2432.62 2432.67 2432.72 2432.77 2432.81 2432.86 2432.91 2432.96 2433.01 2433.05 2433.10 2433.15 2433.20 2433.25
2410.91 2410.96 2411.01 2411.06 2411.12 2411.18 2411.24 2411.32 2411.41 2411.52 2411.65 2411.82 2412.04 2412.30 2412.64 2413.04 2413.51 2414.07 2415.03 2416.04 2416.74 2417.42 2418.05 2418.62 2419.08 2419.40 2419.57 2419.58 2419.42 2419.13 2418.71 2418.20 2417.63 2417.05 2416.48 2415.94 2415.46 2415.05 2414.70 2414.44 2414.25 2414.18 2414.22 2414.36 2414.59 2414.89 2415.26 2415.68 2416.15 2416.67 2417.22 2417.81 2418.42 2419.06 2419.71 2420.39 2421.08 2421.77 2422.48 2423.18 2423.89 2424.59 2425.28 2425.96 2426.63 2427.27 2427.90 2428.50 2429.07 2429.61 2430.11 2430.57 2430.99 2431.36 2431.69 2431.96 2432.17 2432.32 2432.41 2432.45 2432.50 2432.55 2432.60 2432.65 2432.69 2432.74 2432.79 2432.84 2432.89 2432.93 2432.98 2433.03 2433.08 2433.13 2433.17 2433.22
2410.89 2410.94 2410.99 2411.04 2411.09 2411.15 2411.22 2411.29 2411.38 2411.48 2411.61 2411.77 2411.98 2412.23 2412.55 2412.93 2413.38 2413.89 2414.75 2415.77 2416.47 2417.11 2417.71 2418.24 2418.68 2418.98 2419.15 2419.16 2419.02 2418.74 2418.35 2417.87 2417.35 2416.80 2416.26 2415.76 2415.31 2414.93 2414.61 2414.36 2414.19 2414.14 2414.20 2414.36 2414.60 2414.91 2415.28 2415.71 2416.19 2416.71 2417.27 2417.86 2418.47 2419.11 2419.77 2420.45 2421.14 2421.84 2422.54 2423.25 2423.95 2424.65 2425.34 2426.02 2426.68 2427.33 2427.95 2428.55 2429.11 2429.65 2430.14 2430.60 2431.01 2431.38 2431.70 2431.96 2432.16 2432.30 2432.38 2432.43 2432.48 2432.53 2432.57 2432.62 2432.67 2432.72 2432.77 2432.81 2432.86 2432.91 2432.96 2433.01 2433.05 2433.10 2433.15 2433.20
2410.87 2410.91 2410.96 2411.02 2411.07 2411.13 2411.19 2411.26 2411.34 2411.44 2411.57 2411.72 2411.91 2412.15 2412.44 2412.79 2413.21 2413.69 2414.43 2415.42 2416.13 2416.72 2417.27 2417.77 2418.17 2418.45 2418.61 2418.62 2418.49 2418.24 2417.89 2417.46 2416.98 2416.48 2415.99 2415.53 2415.13 2414.78 2414.49 2414.26 2414.13 2414.10 2414.18 2414.36 2414.61 2414.93 2415.32 2415.76 2416.24 2416.77 2417.33 2417.92 2418.54 2419.19 2419.85 2420.53 2421.22 2421.92 2422.62 2423.33 2424.03 2424.73 2425.42 2426.10 2426.76 2427.40 2428.02 2428.61 2429.17 2429.70 2430.19 2430.64 2431.04 2431.40 2431.71 2431.96 2432.16 2432.29 2432.36 2432.41 2432.45 2432.50 2432.55 2432.60 2432.65 2432.69 2432.74 2432.79 2432.84 2432.89 2432.93 2432.98 2433.03 2433.08 2433.13 2433.17
2410.84 2410.89 2410.94 2410.99 2411.04 2411.10 2411.16 2411.23 2411.31 2411.40 2411.52 2411.66 2411.84 2412.06 2412.32 2412.64 2413.02 2413.45 2414.08 2415.02 2415.73 2416.26 2416.77 2417.21 2417.58 2417.84 2417.98 2418.00 2417.89 2417.67 2417.36 2416.98 2416.55 2416.11 2415.68 2415.28 2414.92 2414.61 2414.35 2414.16 2414.06 2414.06 2414.17 2414.36 2414.63 2414.96 2415.36 2415.81 2416.30 2416.84 2417.40 2418.00 2418.63 2419.28 2419.94 2420.62 2421.32 2422.02 2422.72 2423.43 2424.13 2424.83 2425.51 2426.19 2426.85 2427.48 2428.10 2428.68 2429.24 2429.76 2430.24 2430.68 2431.08 2431.43 2431.73 2431.97 2432.15 2432.27 2432.33 2432.38 2432.43 2432.48 2432.53 2432.57 2432.62 2432.67 2432.72 2432.77 2432.81 2432.86 2432.91 2432.96 2433.01 2433.05 2433.10 2433.15
2410.82 2410.87 2410.92 2410.97 2411.02 2411.07 2411.13 2411.20 2411.27 2411.36 2411.47 2411.60 2411.76 2411.96 2412.20 2412.48 2412.82 2413.20 2413.72 2414.60 2415.30 2415.78 2416.22 2416.62 2416.94 2417.17 2417.30 2417.33 2417.24 2417.05 2416.79 2416.46 2416.09 2415.72 2415.34 2415.00 2414.69 2414.43 2414.21 2414.05 2413.98 2414.02 2414.15 2414.37 2414.65 2415.00 2415.41 2415.87 2416.37 2416.91 2417.49 2418.09 2418.72 2419.38 2420.05 2420.73 2421.42 2422.13 2422.83 2423.54 2424.24 2424.93 2425.62 2426.29 2426.94 2427.58 2428.18 2428.76 2429.31 2429.83 2430.30 2430.74 2431.12 2431.46 2431.75 2431.98 2432.15 2432.26 2432.31 2432.36 2432.41 2432.45 2432.50 2432.55 2432.60 2432.65 2432.69 2432.74 2432.79 2432.84 2432.89 2432.94 2432.98 2433.03 2433.08 2433.13
2410.79 2410.84 2410.89 2410.94 2410.99 2411.05 2411.10 2411.17 2411.24 2411.32 2411.42 2411.54 2411.68 2411.86 2412.07 2412.32 2412.61 2412.94 2413.38 2414.17 2414.87 2415.28 2415.66 2416.01 2416.29 2416.50 2416.62 2416.64 2416.57 2416.42 2416.20 2415.93 2415.63 2415.31 2415.00 2414.71 2414.46 2414.24 2414.07 2413.94 2413.92 2413.99 2414.14 2414.38 2414.69 2415.05 2415.47 2415.94 2416.46 2417.00 2417.59 2418.20 2418.83 2419.49 2420.16 2420.85 2421.55 2422.25 2422.95 2423.66 2424.36 2425.05 2425.73 2426.40 2427.05 2427.68 2428.28 2428.85 2429.40 2429.90 2430.37 2430.79 2431.17 2431.50 2431.77 2431.99 2432.14 2432.24 2432.29 2432.33 2432.38 2432.43 2432.48 2432.53 2432.58 2432.62 2432.67 2432.72 2432.77 2432.82 2432.86 2432.91 2432.96 2433.01 2433.06 2433.10
2410.77 2410.82 2410.87 2410.92 2410.97 2411.02 2411.08 2411.14 2411.20 2411.28 2411.37 2411.48 2411.61 2411.76 2411.94 2412.16 2412.41 2412.69 2413.05 2413.77 2414.44 2414.79 2415.12 2415.42 2415.66 2415.84 2415.95 2415.98 2415.93 2415.81 2415.64 2415.42 2415.17 2414.92 2414.67 2414.44 2414.23 2414.06 2413.92 2413.84 2413.86 2413.96 2414.14 2414.40 2414.73 2415.11 2415.54 2416.02 2416.54 2417.10 2417.69 2418.31 2418.95 2419.61 2420.29 2420.98 2421.67 2422.38 2423.08 2423.79 2424.49 2425.18 2425.86 2426.52 2427.16 2427.79 2428.38 2428.95 2429.48 2429.98 2430.43 2430.85 2431.21 2431.53 2431.79 2431.99 2432.14 2432.21 2432.26 2432.31 2432.36 2432.41 2432.46 2432.50 2432.55 2432.60 2432.65 2432.70 2432.75 2432.79 2432.84 2432.89 2432.94 2432.99 2433.03 2433.08
2410.74 2410.79 2410.84 2410.89 2410.94 2410.99 2411.05 2411.11 2411.17 2411.24 2411.32 2411.42 2411.53 2411.67 2411.82 2412.01 2412.22 2412.46 2412.75 2413.40 2414.04 2414.34 2414.62 2414.87 2415.07 2415.23 2415.32 2415.36 2415.33 2415.24 2415.11 2414.94 2414.75 2414.55 2414.36 2414.18 2414.02 2413.89 2413.79 2413.75 2413.80 2413.94 2414.15 2414.43 2414.77 2415.17 2415.62 2416.11 2416.64 2417.21 2417.80 2418.43 2419.07 2419.74 2420.42 2421.11 2421.81 2422.51 2423.22 2423.92 2424.62 2425.31 2425.98 2426.64 2427.28 2427.90 2428.49 2429.05 2429.57 2430.06 2430.50 2430.91 2431.26 2431.56 2431.81 2432.00 2432.13 2432.19 2432.24 2432.29 2432.34 2432.38 2432.43 2432.48 2432.53 2432.58 2432.63 2432.67 2432.72 2432.77 2432.82 2432.87 2432.92 2432.96 2433.01 2433.06
2410.72 2410.77 2410.82 2410.87 2410.92 2410.97 2411.02 2411.08 2411.14 2411.20 2411.28 2411.36 2411.46 2411.58 2411.71 2411.87 2412.05 2412.25 2412.49 2413.08 2413.67 2413.93 2414.16 2414.37 2414.54 2414.68 2414.76 2414.80 2414.78 2414.72 2414.63 2414.51 2414.37 2414.22 2414.08 2413.95 2413.83 2413.74 2413.67 2413.67 2413.76 2413.93 2414.16 2414.46 2414.82 2415.24 2415.70 2416.20 2416.74 2417.32 2417.92 2418.55 2419.20 2419.87 2420.55 2421.25 2421.95 2422.65 2423.36 2424.06 2424.76 2425.44 2426.11 2426.77 2427.40 2428.01 2428.59 2429.14 2429.66 2430.14 2430.57 2430.96 2431.30 2431.59 2431.83 2432.00 2432.11 2432.17 2432.22 2432.26 2432.31 2432.36 2432.41 2432.46 2432.51 2432.56 2432.61 2432.65 2432.70 2432.75 2432.80 2432.85 2432.90 2432.94 2432.99 2433.04
2410.70 2410.74 2410.79 2410.84 2410.89 2410.94 2410.99 2411.05 2411.11 2411.17 2411.24 2411.31 2411.40 2411.50 2411.62 2411.75 2411.90 2412.06 2412.26 2412.81 2413.36 2413.58 2413.77 2413.94 2414.08 2414.19 2414.27 2414.31 2414.31 2414.28 2414.21 2414.13 2414.03 2413.93 2413.83 2413.74 2413.66 2413.60 2413.57 2413.61 2413.73 2413.92 2414.18 2414.50 2414.88 2415.31 2415.78 2416.29 2416.84 2417.43 2418.04 2418.67 2419.33 2420.00 2420.69 2421.38 2422.09 2422.79 2423.50 2424.20 2424.89 2425.57 2426.24 2426.89 2427.52 2428.12 2428.70 2429.24 2429.74 2430.21 2430.64 2431.02 2431.34 2431.62 2431.84 2432.00 2432.09 2432.14 2432.19 2432.24 2432.29 2432.34 2432.39 2432.44 2432.49 2432.54 2432.59 2432.64 2432.68 2432.73 2432.78 2432.83 2432.88 2432.93 2432.97 2433.02
2410.67 2410.72 2410.77 2410.82 2410.87 2410.92 2410.97 2411.02 2411.08 2411.13 2411.20 2411.27 2411.35 2411.43 2411.53 2411.64 2411.77 2411.90 2412.08 2412.60 2413.10 2413.28 2413.43 2413.57 2413.69 2413.79 2413.86 2413.90 2413.91 2413.90 2413.86 2413.81 2413.75 2413.68 2413.62 2413.57 2413.52 2413.48 2413.48 2413.56 2413.71 2413.93 2414.21 2414.55 2414.94 2415.38 2415.87 2416.39 2416.95 2417.54 2418.15 2418.79 2419.45 2420.13 2420.82 2421.52 2422.22 2422.93 2423.63 2424.33 2425.02 2425.70 2426.37 2427.01 2427.63 2428.23 2428.80 2429.33 2429.83 2430.28 2430.70 2431.06 2431.38 2431.64 2431.85 2431.99 2432.07 2432.12 2432.17 2432.22 2432.27 2432.32 2432.37 2432.42 2432.47 2432.52 2432.57 2432.62 2432.67 2432.72 2432.77 2432.82 2432.86 2432.91 2432.96 2433.00
2410.65 2410.70 2410.74 2410.79 2410.84 2410.89 2410.94 2410.99 2411.05 2411.10 2411.16 2411.23 2411.30 2411.37 2411.46 2411.55 2411.66 2411.77 2411.93 2412.44 2412.89 2413.03 2413.15 2413.27 2413.37 2413.46 2413.52 2413.56 2413.58 2413.59 2413.57 2413.55 2413.52 2413.48 2413.45 2413.42 2413.40 2413.38 2413.42 2413.52 2413.70 2413.94 2414.24 2414.59 2415.00 2415.45 2415.95 2416.48 2417.05 2417.65 2418.27 2418.91 2419.58 2420.26 2420.95 2421.65 2422.35 2423.06 2423.76 2424.46 2425.15 2425.83 2426.49 2427.12 2427.74 2428.33 2428.89 2429.42 2429.90 2430.35 2430.75 2431.11 2431.41 2431.66 2431.85 2431.98 2432.05 2432.10 2432.15 2432.20 2432.25 2432.30 2432.35 2432.40 2432.45 2432.50 2432.56 2432.61 2432.66 2432.71 2432.76 2432.81 2432.85 2432.90 2432.95 2432.99
2410.62 2410.67 2410.72 2410.77 2410.82 2410.87 2410.92 2410.97 2411.02 2411.07 2411.13 2411.19 2411.25 2411.32 2411.39 2411.48 2411.56 2411.66 2411.82 2412.32 2412.72 2412.83 2412.93 2413.03 2413.12 2413.19 2413.25 2413.29 2413.32 2413.34 2413.34 2413.34 2413.33 2413.32 2413.31 2413.30 2413.30 2413.30 2413.36 2413.50 2413.69 2413.95 2414.27 2414.64 2415.06 2415.53 2416.03 2416.57 2417.15 2417.75 2418.38 2419.03 2419.70 2420.38 2421.07 2421.77 2422.48 2423.18 2423.89 2424.58 2425.27 2425.94 2426.60 2427.23 2427.84 2428.42 2428.98 2429.49 2429.97 2430.41 2430.80 2431.15 2431.44 2431.68 2431.85 2431.97 2432.03 2432.08 2432.13 2432.18 2432.23 2432.28 2432.34 2432.39 2432.44 2432.50 2432.55 2432.60 2432.65 2432.71 2432.76 2432.80 2432.85 2432.90 2432.94 2432.99
2410.60 2410.65 2410.70 2410.74 2410.79 2410.84 2410.89 2410.94 2410.99 2411.04 2411.10 2411.15 2411.21 2411.27 2411.34 2411.41 2411.49 2411.57 2411.75 2412.25 2412.58 2412.67 2412.76 2412.84 2412.91 2412.98 2413.04 2413.08 2413.12 2413.14 2413.16 2413.17 2413.18 2413.18 2413.19 2413.20 2413.21 2413.24 2413.32 2413.48 2413.69 2413.97 2414.30 2414.69 2415.12 2415.59 2416.11 2416.65 2417.24 2417.84 2418.48 2419.13 2419.80 2420.49 2421.19 2421.89 2422.59 2423.30 2424.00 2424.69 2425.38 2426.05 2426.70 2427.33 2427.93 2428.51 2429.05 2429.56 2430.04 2430.46 2430.85 2431.18 2431.46 2431.69 2431.85 2431.95 2432.01 2432.06 2432.11 2432.16 2432.21 2432.27 2432.32 2432.38 2432.44 2432.49 2432.55 2432.60 2432.66 2432.71 2432.76 2432.81 2432.86 2432.91 2432.95 2432.99
2410.58 2410.62 2410.67 2410.72 2410.77 2410.82 2410.87 2410.92 2410.96 2411.02 2411.07 2411.12 2411.18 2411.23 2411.30 2411.36 2411.43 2411.50 2411.71 2412.21 2412.47 2412.55 2412.62 2412.69 2412.76 2412.82 2412.87 2412.92 2412.96 2412.99 2413.02 2413.04 2413.06 2413.08 2413.10 2413.12 2413.15 2413.19 2413.29 2413.47 2413.70 2413.99 2414.34 2414.73 2415.17 2415.65 2416.17 2416.73 2417.32 2417.93 2418.57 2419.23 2419.90 2420.59 2421.29 2421.99 2422.70 2423.40 2424.10 2424.79 2425.47 2426.14 2426.79 2427.41 2428.01 2428.58 2429.12 2429.62 2430.09 2430.51 2430.88 2431.21 2431.48 2431.69 2431.84 2431.93 2431.99 2432.04 2432.09 2432.15 2432.20 2432.26 2432.32 2432.38 2432.44 2432.50 2432.56 2432.62 2432.67 2432.73 2432.78 2432.83 2432.88 2432.92 2432.97 2433.01
2410.55 2410.60 2410.65 2410.70 2410.74 2410.79 2410.84 2410.89 2410.94 2410.99 2411.04 2411.09 2411.14 2411.20 2411.26 2411.31 2411.37 2411.44 2411.71 2412.20 2412.39 2412.45 2412.52 2412.58 2412.64 2412.70 2412.75 2412.80 2412.84 2412.88 2412.91 2412.94 2412.97 2413.00 2413.03 2413.06 2413.09 2413.15 2413.27 2413.46 2413.70 2414.01 2414.36 2414.77 2415.22 2415.71 2416.23 2416.79 2417.39 2418.00 2418.65 2419.31 2419.98 2420.67 2421.37 2422.08 2422.78 2423.49 2424.19 2424.88 2425.56 2426.22 2426.86 2427.48 2428.08 2428.64 2429.18 2429.67 2430.13 2430.54 2430.91 2431.22 2431.48 2431.69 2431.83 2431.91 2431.97 2432.02 2432.08 2432.13 2432.19 2432.26 2432.32 2432.38 2432.45 2432.51 2432.58 2432.64 2432.71 2432.76 2432.82 2432.87 2432.92 2432.96 2433.00 2433.03
2410.53 2410.58 2410.62 2410.67 2410.72 2410.77 2410.82 2410.87 2410.91 2410.96 2411.01 2411.06 2411.11 2411.17 2411.22 2411.28 2411.33 2411.39 2411.73 2412.19 2412.32 2412.38 2412.44 2412.50 2412.55 2412.61 2412.66 2412.70 2412.75 2412.79 2412.83 2412.86 2412.90 2412.94 2412.97 2413.01 2413.05 2413.12 2413.25 2413.45 2413.71 2414.02 2414.38 2414.80 2415.25 2415.75 2416.28 2416.85 2417.44 2418.06 2418.71 2419.37 2420.05 2420.74 2421.44 2422.15 2422.85 2423.56 2424.25 2424.94 2425.62 2426.28 2426.92 2427.54 2428.13 2428.69 2429.22 2429.71 2430.16 2430.57 2430.93 2431.23 2431.49 2431.68 2431.82 2431.89 2431.95 2432.01 2432.07 2432.13 2432.19 2432.26 2432.33 2432.40 2432.47 2432.54 2432.62 2432.69 2432.76 2432.82 2432.88 2432.93 2432.98 2433.02 2433.05 2433.08
2410.50 2410.55 2410.60 2410.65 2410.70 2410.74 2410.79 2410.84 2410.89 2410.94 2410.99 2411.04 2411.09 2411.14 2411.19 2411.24 2411.29 2411.37 2411.77 2412.18 2412.26 2412.32 2412.38 2412.43 2412.48 2412.53 2412.58 2412.63 2412.68 2412.72 2412.76 2412.80 2412.84 2412.88 2412.93 2412.97 2413.01 2413.09 2413.23 2413.44 2413.71 2414.03 2414.40 2414.81 2415.28 2415.78 2416.31 2416.88 2417.48 2418.11 2418.76 2419.42 2420.10 2420.79 2421.49 2422.20 2422.90 2423.61 2424.31 2424.99 2425.67 2426.33 2426.96 2427.58 2428.17 2428.73 2429.25 2429.74 2430.18 2430.58 2430.94 2431.24 2431.49 2431.68 2431.81 2431.88 2431.93 2431.99 2432.06 2432.12 2432.20 2432.27 2432.35 2432.43 2432.51 2432.59 2432.67 2432.75 2432.83 2432.90 2432.96 2433.01 2433.06 2433.10 2433.13 2433.15
2410.48 2410.53 2410.58 2410.62 2410.67 2410.72 2410.77 2410.82 2410.86 2410.91 2410.96 2411.01 2411.06 2411.11 2411.16 2411.21 2411.26 2411.37 2411.82 2412.17 2412.22 2412.27 2412.33 2412.38 2412.43 2412.48 2412.53 2412.58 2412.62 2412.67 2412.71 2412.76 2412.80 2412.84 2412.89 2412.93 2412.97 2413.06 2413.22 2413.43 2413.70 2414.03 2414.40 2414.82 2415.29 2415.79 2416.33 2416.91 2417.51 2418.13 2418.78 2419.45 2420.13 2420.82 2421.52 2422.23 2422.94 2423.64 2424.34 2425.02 2425.70 2426.35 2426.99 2427.60 2428.19 2428.74 2429.26 2429.75 2430.19 2430.59 2430.94 2431.23 2431.48 2431.67 2431.79 2431.86 2431.92 2431.99 2432.05 2432.13 2432.21 2432.29 2432.38 2432.47 2432.56 2432.66 2432.75 2432.84 2432.93 2433.00 2433.07 2433.13 2433.17 2433.21 2433.23 2433.24
2410.46 2410.50 2410.55 2410.60 2410.65 2410.70 2410.74 2410.79 2410.84 2410.89 2410.94 2410.99 2411.03 2411.08 2411.13 2411.18 2411.23 2411.40 2411.87 2412.13 2412.19 2412.24 2412.29 2412.34 2412.39 2412.44 2412.48 2412.53 2412.58 2412.63 2412.67 2412.72 2412.76 2412.81 2412.85 2412.90 2412.95 2413.04 2413.20 2413.41 2413.69 2414.02 2414.39 2414.82 2415.29 2415.79 2416.33 2416.91 2417.51 2418.14 2418.79 2419.46 2420.14 2420.83 2421.53 2422.24 2422.94 2423.65 2424.34 2425.03 2425.70 2426.36 2426.99 2427.60 2428.19 2428.74 2429.26 2429.74 2430.18 2430.58 2430.92 2431.22 2431.46 2431.65 2431.77 2431.84 2431.91 2431.98 2432.05 2432.14 2432.22 2432.32 2432.42 2432.53 2432.63 2432.75 2432.85 2432.96 2433.05 2433.14 2433.21 2433.27 2433.31 2433.34 2433.36 2433.36
2410.43 2410.48 2410.53 2410.58 2410.62 2410.67 2410.72 2410.77 2410.82 2410.86 2410.91 2410.96 2411.01 2411.06 2411.11 2411.16 2411.20 2411.44 2411.92 2412.10 2412.15 2412.20 2412.25 2412.30 2412.35 2412.40 2412.45 2412.50 2412.54 2412.59 2412.64 2412.68 2412.73 2412.78 2412.82 2412.87 2412.92 2413.01 2413.17 2413.39 2413.67 2414.00 2414.37 2414.80 2415.27 2415.77 2416.32 2416.89 2417.49 2418.12 2418.77 2419.44 2420.12 2420.82 2421.52 2422.22 2422.93 2423.63 2424.33 2425.01 2425.68 2426.34 2426.97 2427.59 2428.17 2428.72 2429.24 2429.72 2430.16 2430.55 2430.90 2431.20 2431.44 2431.63 2431.75 2431.82 2431.89 2431.97 2432.05 2432.14 2432.24 2432.35 2432.47 2432.59 2432.72 2432.85 2432.97 2433.09 2433.20 2433.30 2433.38 2433.44 2433.48 2433.50 2433.51 2433.50
2410.41 2410.46 2410.50 2410.55 2410.60 2410.65 2410.70 2410.74 2410.79 2410.84 2410.89 2410.94 2410.98 2411.03 2411.08 2411.13 2411.18 2411.50 2411.95 2412.08 2412.12 2412.17 2412.22 2412.27 2412.32 2412.37 2412.42 2412.46 2412.51 2412.56 2412.61 2412.65 2412.70 2412.75 2412.79 2412.84 2412.89 2412.98 2413.14 2413.36 2413.64 2413.96 2414.34 2414.77 2415.23 2415.74 2416.28 2416.85 2417.46 2418.08 2418.73 2419.40 2420.08 2420.77 2421.47 2422.18 2422.88 2423.58 2424.28 2424.96 2425.64 2426.29 2426.93 2427.54 2428.12 2428.67 2429.19 2429.67 2430.11 2430.51 2430.85 2431.15 2431.40 2431.58 2431.72 2431.79 2431.87 2431.95 2432.04 2432.14 2432.25 2432.38 2432.51 2432.65 2432.80 2432.95 2433.09 2433.23 2433.36 2433.46 2433.55 2433.61 2433.65 2433.67 2433.66 2433.63
2410.38 2410.43 2410.48 2410.53 2410.58 2410.62 2410.67 2410.72 2410.77 2410.82 2410.86 2410.91 2410.96 2411.01 2411.06 2411.11 2411.17 2411.55 2411.97 2412.05 2412.10 2412.15 2412.19 2412.24 2412.29 2412.34 2412.39 2412.44 2412.48 2412.53 2412.58 2412.63 2412.67 2412.72 2412.77 2412.82 2412.86 2412.96 2413.11 2413.32 2413.60 2413.92 2414.30 2414.72 2415.18 2415.68 2416.22 2416.79 2417.39 2418.01 2418.66 2419.32 2420.00 2420.69 2421.39 2422.09 2422.79 2423.49 2424.19 2424.87 2425.55 2426.20 2426.83 2427.45 2428.03 2428.58 2429.10 2429.58 2430.02 2430.42 2430.77 2431.07 2431.32 2431.51 2431.65 2431.73 2431.81 2431.89 2431.99 2432.11 2432.23 2432.37 2432.52 2432.69 2432.86 2433.03 2433.19 2433.35 2433.49 2433.61 2433.70 2433.77 2433.80 2433.80 2433.78 2433.73
2410.36 2410.41 2410.46 2410.50 2410.55 2410.60 2410.65 2410.70 2410.74 2410.79 2410.84 2410.89 2410.94 2410.98 2411.03 2411.08 2411.17 2411.59 2411.97 2412.02 2412.07 2412.12 2412.17 2412.22 2412.27 2412.31 2412.36 2412.41 2412.46 2412.50 2412.55 2412.60 2412.65 2412.70 2412.74 2412.79 2412.84 2412.92 2413.07 2413.28 2413.55 2413.87 2414.23 2414.65 2415.10 2415.60 2416.13 2416.69 2417.29 2417.90 2418.54 2419.20 2419.87 2420.56 2421.25 2421.95 2422.65 2423.34 2424.04 2424.72 2425.39 2426.04 2426.68 2427.29 2427.87 2428.42 2428.94 2429.42 2429.87 2430.26 2430.62 2430.92 2431.17 2431.37 2431.51 2431.60 2431.68 2431.77 2431.88 2432.00 2432.14 2432.30 2432.47 2432.65 2432.85 2433.04 2433.23 2433.40 2433.56 2433.69 2433.79 2433.85 2433.88 2433.87 2433.82 2433.74
2410.34 2410.38 2410.43 2410.48 2410.53 2410.58 2410.62 2410.67 2410.72 2410.77 2410.82 2410.86 2410.91 2410.96 2411.01 2411.06 2411.18 2411.63 2411.95 2412.00 2412.05 2412.10 2412.14 2412.19 2412.24 2412.29 2412.34 2412.38 2412.43 2412.48 2412.53 2412.58 2412.62 2412.67 2412.72 2412.77 2412.81 2412.89 2413.03 2413.23 2413.49 2413.79 2414.15 2414.56 2415.00 2415.48 2416.00 2416.55 2417.13 2417.74 2418.37 2419.01 2419.67 2420.34 2421.03 2421.71 2422.41 2423.10 2423.79 2424.47 2425.13 2425.79 2426.42 2427.03 2427.61 2428.16 2428.68 2429.16 2429.60 2430.00 2430.36 2430.66 2430.92 2431.12 2431.27 2431.37 2431.45 2431.55 2431.66 2431.80 2431.95 2432.12 2432.31 2432.52 2432.73 2432.95 2433.16 2433.35 2433.53 2433.67 2433.77 2433.84 2433.85 2433.82 2433.76 2433.65
2410.31 2410.36 2410.41 2410.46 2410.50 2410.55 2410.60 2410.65 2410.70 2410.74 2410.79 2410.84 2410.89 2410.94 2410.98 2411.03 2411.19 2411.65 2411.93 2411.97 2412.02 2412.07 2412.12 2412.17 2412.21 2412.26 2412.31 2412.36 2412.41 2412.45 2412.50 2412.55 2412.60 2412.65 2412.69 2412.74 2412.79 2412.86 2412.99 2413.17 2413.41 2413.71 2414.05 2414.43 2414.86 2415.33 2415.82 2416.35 2416.91 2417.49 2418.10 2418.72 2419.36 2420.02 2420.68 2421.36 2422.04 2422.72 2423.40 2424.08 2424.74 2425.39 2426.02 2426.62 2427.20 2427.76 2428.27 2428.76 2429.20 2429.60 2429.96 2430.27 2430.53 2430.74 2430.90 2431.00 2431.09 2431.19 2431.31 2431.45 2431.62 2431.81 2432.02 2432.25 2432.48 2432.73 2432.96 2433.18 2433.37 2433.53 2433.64 2433.70 2433.71 2433.67 2433.58 2433.45
2410.29 2410.34 2410.38 2410.43 2410.48 2410.53 2410.58 2410.62 2410.67 2410.72 2410.77 2410.82 2410.86 2410.91 2410.96 2411.01 2411.19 2411.66 2411.90 2411.95 2412.00 2412.05 2412.09 2412.14 2412.19 2412.24 2412.29 2412.33 2412.38 2412.43 2412.48 2412.53 2412.57 2412.62 2412.67 2412.72 2412.77 2412.82 2412.94 2413.11 2413.33 2413.60 2413.92 2414.28 2414.68 2415.11 2415.58 2416.08 2416.60 2417.15 2417.72 2418.32 2418.93 2419.55 2420.19 2420.85 2421.51 2422.18 2422.86 2423.53 2424.19 2424.83 2425.46 2426.06 2426.64 2427.20 2427.72 2428.20 2428.65 2429.05 2429.41 2429.73 2430.00 2430.22 2430.39 2430.51 2430.60 2430.71 2430.84 2431.00 2431.18 2431.39 2431.62 2431.88 2432.14 2432.41 2432.68 2432.92 2433.14 2433.31 2433.43 2433.50 2433.50 2433.45 2433.35 2433.20
2410.26 2410.31 2410.36 2410.41 2410.46 2410.50 2410.55 2410.60 2410.65 2410.70 2410.74 2410.79 2410.84 2410.89 2410.94 2410.98 2411.19 2411.66 2411.88 2411.93 2411.97 2412.02 2412.07 2412.12 2412.17 2412.21 2412.26 2412.31 2412.36 2412.41 2412.45 2412.50 2412.55 2412.60 2412.65 2412.69 2412.74 2412.79 2412.89 2413.04 2413.24 2413.48 2413.76 2414.09 2414.45 2414.84 2415.27 2415.72 2416.20 2416.71 2417.24 2417.79 2418.36 2418.96 2419.57 2420.20 2420.84 2421.50 2422.17 2422.84 2423.50 2424.15 2424.78 2425.38 2425.97 2426.52 2427.05 2427.54 2428.00 2428.41 2428.79 2429.12 2429.40 2429.64 2429.83 2429.97 2430.08 2430.20 2430.34 2430.52 2430.72 2430.96 2431.22 2431.50 2431.80 2432.10 2432.40 2432.67 2432.92 2433.11 2433.25 2433.33 2433.34 2433.29 2433.18 2433.01
2410.24 2410.29 2410.34 2410.38 2410.43 2410.48 2410.53 2410.58 2410.62 2410.67 2410.72 2410.77 2410.82 2410.86 2410.91 2410.96 2411.17 2411.64 2411.85 2411.90 2411.95 2412.00 2412.05 2412.09 2412.14 2412.19 2412.24 2412.29 2412.33 2412.38 2412.43 2412.48 2412.53 2412.57 2412.62 2412.67 2412.72 2412.77 2412.84 2412.97 2413.14 2413.34 2413.59 2413.87 2414.18 2414.53 2414.90 2415.31 2415.74 2416.20 2416.68 2417.19 2417.73 2418.29 2418.87 2419.48 2420.11 2420.76 2421.44 2422.11 2422.77 2423.43 2424.06 2424.68 2425.27 2425.84 2426.38 2426.89 2427.36 2427.80 2428.19 2428.54 2428.85 2429.12 2429.33 2429.51 2429.64 2429.78 2429.95 2430.14 2430.37 2430.64 2430.93 2431.25 2431.59 2431.93 2432.26 2432.57 2432.85 2433.07 2433.23 2433.33 2433.35 2433.31 2433.19 2433.02
2410.22 2410.26 2410.31 2410.36 2410.41 2410.46 2410.50 2410.55 2410.60 2410.65 2410.70 2410.74 2410.79 2410.84 2410.89 2410.94 2411.14 2411.62 2411.83 2411.88 2411.93 2411.97 2412.02 2412.07 2412.12 2412.17 2412.21 2412.26 2412.31 2412.36 2412.41 2412.45 2412.50 2412.55 2412.60 2412.65 2412.69 2412.74 2412.80 2412.90 2413.03 2413.20 2413.41 2413.64 2413.91 2414.21 2414.54 2414.89 2415.28 2415.70 2416.15 2416.62 2417.13 2417.66 2418.22 2418.82 2419.44 2420.10 2420.78 2421.47 2422.15 2422.81 2423.46 2424.10 2424.71 2425.30 2425.86 2426.39 2426.89 2427.35 2427.77 2428.15 2428.49 2428.79 2429.04 2429.26 2429.43 2429.59 2429.78 2430.00 2430.26 2430.56 2430.88 2431.24 2431.61 2431.99 2432.36 2432.70 2433.01 2433.27 2433.45 2433.57 2433.61 2433.57 2433.46 2433.29
2410.19 2410.24 2410.29 2410.34 2410.38 2410.43 2410.48 2410.53 2410.58 2410.62 2410.67 2410.72 2410.77 2410.82 2410.86 2410.91 2411.10 2411.58 2411.81 2411.85 2411.90 2411.95 2412.00 2412.05 2412.09 2412.14 2412.19 2412.24 2412.29 2412.33 2412.38 2412.43 2412.48 2412.53 2412.57 2412.62 2412.67 2412.72 2412.77 2412.83 2412.94 2413.07 2413.24 2413.44 2413.67 2413.93 2414.22 2414.55 2414.91 2415.30 2415.72 2416.18 2416.67 2417.20 2417.76 2418.35 2418.98 2419.65 2420.35 2421.05 2421.75 2422.43 2423.10 2423.76 2424.40 2425.01 2425.60 2426.15 2426.68 2427.17 2427.62 2428.04 2428.41 2428.75 2429.04 2429.29 2429.51 2429.69 2429.90 2430.15 2430.44 2430.76 2431.11 2431.50 2431.90 2432.31 2432.71 2433.08 2433.41 2433.69 2433.90 2434.03 2434.08 2434.04 2433.94 2433.77
2410.17 2410.22 2410.26 2410.31 2410.36 2410.41 2410.46 2410.50 2410.55 2410.60 2410.65 2410.70 2410.74 2410.79 2410.84 2410.89 2411.05 2411.52 2411.78 2411.83 2411.88 2411.93 2411.97 2412.02 2412.07 2412.12 2412.17 2412.21 2412.26 2412.31 2412.36 2412.41 2412.45 2412.50 2412.55 2412.60 2412.65 2412.69 2412.74 2412.78 2412.85 2412.96 2413.10 2413.28 2413.49 2413.73 2414.01 2414.32 2414.67 2415.06 2415.48 2415.94 2416.44 2416.98 2417.55 2418.16 2418.80 2419.48 2420.20 2420.92 2421.63 2422.33 2423.03 2423.70 2424.36 2425.00 2425.61 2426.19 2426.75 2427.27 2427.75 2428.19 2428.60 2428.97 2429.29 2429.58 2429.84 2430.05 2430.28 2430.54 2430.84 2431.18 2431.55 2431.95 2432.37 2432.80 2433.21 2433.60 2433.95 2434.24 2434.46 2434.59 2434.65 2434.62 2434.51 2434.34
2410.14 2410.19 2410.24 2410.29 2410.34 2410.38 2410.43 2410.48 2410.53 2410.58 2410.62 2410.67 2410.72 2410.77 2410.82 2410.86 2411.00 2411.46 2411.76 2411.81 2411.85 2411.90 2411.95 2412.00 2412.05 2412.09 2412.14 2412.19 2412.24 2412.29 2412.33 2412.38 2412.43 2412.48 2412.53 2412.57 2412.62 2412.67 2412.71 2412.74 2412.79 2412.88 2413.01 2413.18 2413.38 2413.62 2413.91 2414.23 2414.59 2414.99 2415.43 2415.91 2416.43 2416.98 2417.58 2418.20 2418.87 2419.56 2420.29 2421.02 2421.74 2422.46 2423.17 2423.86 2424.54 2425.19 2425.82 2426.43 2427.00 2427.54 2428.05 2428.52 2428.95 2429.34 2429.70 2430.01 2430.30 2430.54 2430.77 2431.04 2431.35 2431.69 2432.06 2432.47 2432.89 2433.32 2433.74 2434.13 2434.48 2434.77 2434.98 2435.12 2435.17 2435.14 2435.03 2434.86
2410.12 2410.17 2410.22 2410.26 2410.31 2410.36 2410.41 2410.46 2410.50 2410.55 2410.60 2410.65 2410.70 2410.74 2410.79 2410.84 2410.94 2411.38 2411.73 2411.78 2411.83 2411.88 2411.93 2411.97 2412.02 2412.07 2412.12 2412.17 2412.21 2412.26 2412.31 2412.36 2412.41 2412.45 2412.50 2412.55 2412.60 2412.65 2412.69 2412.71 2412.75 2412.83 2412.95 2413.12 2413.33 2413.59 2413.89 2414.23 2414.61 2415.04 2415.50 2416.01 2416.55 2417.13 2417.74 2418.39 2419.07 2419.77 2420.50 2421.23 2421.96 2422.69 2423.40 2424.10 2424.79 2425.45 2426.10 2426.71 2427.30 2427.85 2428.38 2428.86 2429.31 2429.73 2430.10 2430.44 2430.74 2431.01 2431.25 2431.51 2431.81 2432.14 2432.51 2432.91 2433.32 2433.73 2434.14 2434.52 2434.86 2435.14 2435.35 2435.48 2435.53 2435.49 2435.38 2435.21
2410.10 2410.14 2410.19 2410.24 2410.29 2410.34 2410.38 2410.43 2410.48 2410.53 2410.58 2410.62 2410.67 2410.72 2410.77 2410.82 2410.88 2411.29 2411.69 2411.76 2411.81 2411.85 2411.90 2411.95 2412.00 2412.05 2412.09 2412.14 2412.19 2412.24 2412.29 2412.33 2412.38 2412.43 2412.48 2412.53 2412.57 2412.62 2412.67 2412.69 2412.72 2412.79 2412.91 2413.09 2413.31 2413.58 2413.90 2414.26 2414.67 2415.11 2415.60 2416.13 2416.69 2417.29 2417.92 2418.58 2419.26 2419.97 2420.69 2421.42 2422.15 2422.87 2423.59 2424.29 2424.98 2425.65 2426.30 2426.92 2427.52 2428.08 2428.62 2429.12 2429.58 2430.01 2430.40 2430.76 2431.08 2431.36 2431.61 2431.86 2432.14 2432.46 2432.81 2433.19 2433.58 2433.98 2434.37 2434.73 2435.05 2435.32 2435.52 2435.64 2435.68 2435.64 2435.53 2435.35
2410.07 2410.12 2410.17 2410.22 2410.26 2410.31 2410.36 2410.41 2410.46 2410.50 2410.55 2410.60 2410.65 2410.70 2410.74 2410.79 2410.84 2411.19 2411.63 2411.73 2411.78 2411.83 2411.88 2411.93 2411.97 2412.02 2412.07 2412.12 2412.17 2412.21 2412.26 2412.31 2412.36 2412.41 2412.45 2412.50 2412.55 2412.60 2412.64 2412.68 2412.70 2412.76 2412.88 2413.06 2413.28 2413.56 2413.89 2414.27 2414.69 2415.15 2415.65 2416.19 2416.77 2417.37 2418.01 2418.67 2419.35 2420.06 2420.77 2421.50 2422.22 2422.94 2423.65 2424.35 2425.04 2425.71 2426.37 2426.99 2427.60 2428.17 2428.71 2429.22 2429.70 2430.14 2430.55 2430.92 2431.25 2431.55 2431.82 2432.06 2432.32 2432.62 2432.95 2433.30 2433.67 2434.04 2434.40 2434.74 2435.05 2435.29 2435.48 2435.59 2435.63 2435.59 2435.48 2435.31
2410.05 2410.10 2410.14 2410.19 2410.24 2410.29 2410.34 2410.38 2410.43 2410.48 2410.53 2410.58 2410.62 2410.67 2410.72 2410.77 2410.82 2411.08 2411.55 2411.71 2411.76 2411.81 2411.85 2411.90 2411.95 2412.00 2412.05 2412.09 2412.14 2412.19 2412.24 2412.29 2412.33 2412.38 2412.43 2412.48 2412.53 2412.57 2412.62 2412.66 2412.70 2412.74 2412.85 2413.01 2413.24 2413.51 2413.84 2414.22 2414.64 2415.11 2415.61 2416.16 2416.73 2417.34 2417.97 2418.63 2419.31 2420.00 2420.71 2421.43 2422.14 2422.86 2423.57 2424.27 2424.96 2425.63 2426.29 2426.92 2427.53 2428.11 2428.67 2429.19 2429.68 2430.13 2430.55 2430.94 2431.29 2431.60 2431.89 2432.13 2432.38 2432.65 2432.95 2433.28 2433.62 2433.96 2434.30 2434.61 2434.89 2435.12 2435.29 2435.39 2435.43 2435.39 2435.29 2435.14
2410.02 2410.07 2410.12 2410.17 2410.22 2410.26 2410.31 2410.36 2410.41 2410.46 2410.50 2410.55 2410.60 2410.65 2410.70 2410.74 2410.79 2410.98 2411.46 2411.69 2411.73 2411.78 2411.83 2411.88 2411.93 2411.97 2412.02 2412.07 2412.12 2412.17 2412.21 2412.26 2412.31 2412.36 2412.41 2412.45 2412.50 2412.55 2412.60 2412.64 2412.68 2412.72 2412.81 2412.96 2413.17 2413.43 2413.75 2414.12 2414.53 2414.99 2415.49 2416.03 2416.60 2417.20 2417.82 2418.47 2419.14 2419.83 2420.53 2421.24 2421.95 2422.66 2423.37 2424.07 2424.76 2425.44 2426.10 2426.74 2427.36 2427.95 2428.51 2429.05 2429.55 2430.02 2430.46 2430.86 2431.22 2431.55 2431.85 2432.11 2432.34 2432.59 2432.87 2433.16 2433.47 2433.78 2434.09 2434.38 2434.63 2434.84 2435.00 2435.10 2435.13 2435.10 2435.01 2434.88
2410.00 2410.05 2410.10 2410.14 2410.19 2410.24 2410.29 2410.34 2410.38 2410.43 2410.48 2410.53 2410.58 2410.62 2410.67 2410.72 2410.77 2410.89 2411.35 2411.66 2411.71 2411.76 2411.81 2411.85 2411.90 2411.95 2412.00 2412.05 2412.09 2412.14 2412.19 2412.24 2412.29 2412.33 2412.38 2412.43 2412.48 2412.53 2412.57 2412.62 2412.66 2412.71 2412.77 2412.90 2413.08 2413.33 2413.63 2413.98 2414.38 2414.82 2415.31 2415.83 2416.39 2416.98 2417.60 2418.24 2418.90 2419.58 2420.27 2420.97 2421.67 2422.38 2423.09 2423.79 2424.48 2425.17 2425.83 2426.48 2427.11 2427.71 2428.29 2428.84 2429.36 2429.84 2430.29 2430.71 2431.09 2431.44 2431.75 2432.02 2432.26 2432.48 2432.73 2433.00 2433.27 2433.56 2433.83 2434.09 2434.32 2434.51 2434.65 2434.74 2434.78 2434.76 2434.69 2434.57
