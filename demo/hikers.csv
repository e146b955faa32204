name,steepness,tilt,rest_every,direction
Ana,8%,3%,60 m,out
Ben,20%,8%,250 m,out
Carmen,12%,5%,400 ft,out
Dev,10%,5%,90 m,back
