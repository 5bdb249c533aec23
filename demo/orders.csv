zip,town,county,code,product
4101,Ashby,North,B-7,bolt
4101,Ashby,North,B-7,bolt
4101,Ashbey,North,N-2,nut
4101,Redcliff,South,N-2,nut
5202,Redcliff,South,B-7,nut
5202,Redcliff,South,W-1,washer
5202,Redcliff,East,W-1,wahser
6303,Elmstead,N/A,S-4,screw
4101,,North,S-4,screw
