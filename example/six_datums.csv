name,x,y,z,weight
floor front left,1527.2,450.7,410.1,1
floor front right,1472.7,1349.3,410.0,1
floor rear left,3326.8,508.9,409.9,2
floor rear right,3266.8,1506.9,410.1,2
tower left,934.4,315.2,1029.7,1
tower right,874.3,1409.9,1032.0,1
rail end left,279.1,398.4,590.5,
rail end right,251.7,1234.7,598.5,
