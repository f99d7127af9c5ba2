Machine      Product  Banks                Feeders
7            x        2,2                  1
Linie Süd 2  基板 A   9223372036854775807  1
M1           radio    8,4,1                6
M1           video    8,4,1                1
M2           radio    8,4,1                5
M2           video    8,4,1                3
M3           video    8,4,1                1
Setup sheet for radio on M1

Bank  Slots  Feeder  Reel
1     1      single  C 1/µF:2
1     2-3    double  J5
1     4-5    double  J4
1     6      empty
1     7-8    double  J6
2     1-3    empty
2     4      single  R1
3     1      single  R1
Setup sheet for radio on M2

Bank  Slots  Feeder  Reel
1     1      single  R1
1     2-3    double  J6
1     4      empty
1     5-6    double  J5
1     7-8    empty
2     1      single  r1
2     2-4    empty
3     1      single  C 1/µF:2
Setup sheet for video on M1

Bank  Slots  Feeder  Reel
1     1-8    empty
2     1      empty
2     2-3    double  U1
2     4      empty
3     1      empty
Setup sheet for video on M2

Bank  Slots  Feeder  Reel
1     1-4    empty
1     5-6    double  R1
1     7-8    double  J, 1/4"
2     1-4    empty
3     1      single  R1
Setup sheet for video on M3

Bank  Slots  Feeder  Reel
1     1-8    empty
2     1      empty
2     2-3    double  U1
2     4      empty
3     1      empty
Setup sheet for x on 7

Bank  Slots  Feeder  Reel
1     1-2    empty
2     1-2    double  U2
Setup sheet for 基板 A on Linie Süd 2

Bank  Slots                                    Feeder  Reel
1     1-9223372036854775805                    empty
1     9223372036854775806-9223372036854775807  double  000000000000000000000000000000000000000000000000000000000000000000000000000000000000000000000000000000000000000000000000000000000000000000000000000000000000000000000000000000000000000000000000000000000000000000000000000000000000000000000000000000000000000000000000000000000000000000000000000000000007
