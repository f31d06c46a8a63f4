image,partition,coarse,fine
A17,1,536545000,32768
A18,2,5000,0
