Flowers from five bulbs       2028  2029  2030  2031  2032  2033  2034
Leave them alone                 5     5    14    15    15    15     4
Lift, but cut for the vase       5     5    15    39    75   119   139
Lift, but plant 4 cm apart       5     5     5     8    10    17    18
Lift, deadhead, give room        5     7    19    50   105   150   150

The last bed in 2034, with a Y for each flower:
 Y Y Y Y Y Y Y Y Y Y Y Y Y Y Y Y Y Y Y Y Y Y Y Y Y Y Y Y Y Y
 Y Y Y Y Y Y Y Y Y Y Y Y Y Y Y Y Y Y Y Y Y Y Y Y Y Y Y Y Y Y
 Y Y Y Y Y Y Y Y Y Y Y Y Y Y Y Y Y Y Y Y Y Y Y Y Y Y Y Y Y Y
 Y Y Y Y Y Y Y Y Y Y Y Y Y Y Y Y Y Y Y Y Y Y Y Y Y Y Y Y Y Y
 Y Y Y Y Y Y Y Y Y Y Y Y Y Y Y Y Y Y Y Y Y Y Y Y Y Y Y Y Y Y

The first 3 generations of bulb 0's family, which has had 605 members:
 #0, 31.0 g, flowered on 2028-04-22
    #5, 44.4 g, flowered on 2029-04-13
       #20, 47.7 g, flowered on 2030-05-03
       #21, 14.9 g, too small to flower
       #22, 11.9 g, too small to flower
    #6, 13.9 g, too small to flower
       #23, 24.6 g, flowered on 2030-05-03
       #24, 7.7 g, too small to flower
       #25, 6.2 g, too small to flower
    #7, 11.1 g, too small to flower
       #26, 20.6 g, flowered on 2030-05-03
       #27, 6.4 g, too small to flower
       #28, 5.1 g, too small to flower
