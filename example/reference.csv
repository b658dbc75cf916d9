name,x,y,z
floor front left,0,-450,0
floor front right,0,450,0
floor rear left,1800,-500,0
floor rear right,1800,500,0
tower left,-600,-550,620
tower right,-600,550,620
rail end left,-1250,-420,180
rail end right,-1250,420,180
