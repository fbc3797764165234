small 1: 6x6, poles 6 4 3, ring c2 c3 d2 d3, a1=1 a4=0 a5=1 c2≥3 c5=1 d2≥3 e2=5
small 2: 6x6, poles 5 4 3, ring d4 d5 e4 e5, a2=2 a5=1 b1=0 b4=3 d2=3 d4≥3 e4≥3
small 3: 6x6, poles 6 5 4, ring d3 d4 e3 e4, b3=2 c2=3 d3≥3 e3≥3 e5=3 f3=3 f5=3 f6=2
small 4: 6x6, poles 6 4 3, ring d4 d5 e4 e5, a2=2 a6=1 b3=2 c1=0 d4≥3 d6=3 e4≥3
small 5: 6x6, poles 6 5 4, ring c3 c4 d3 d4, b6=2 c2=4 c3≥3 c6=3 d1=4 d3≥3 f1=3 f6=0
small 6: 6x6, poles 6 4 3, ring b3 b4 c3 c4, b4≥3 b6=2 c2=5 c4≥3 e6=1 f1=2 f4=1 f5=0
small 7: 6x6, poles 6 5 4, ring b3 b4 c3 c4, a5=1 b3=3 b4≥3 c4≥3 e3=3 e6=2 f6=3
small 8: 6x6, poles 6 5 4, ring d4 d5 e4 e5, b1=2 c4=4 d4≥3 e2=2 e4≥3 e5=3 f6=2
small 9: 6x6, poles 6 5 4, ring c3 c4 d3 d4, a1=4 a3=2 a4=3 a5=3 c4≥3 d4≥3 f6=1
small 10: 6x6, poles 6 5 4, ring c3 c4 d3 d4, a1=0 c4≥3 d4≥3 e2=3 e3=3 e4=2
small 11: 6x6, poles 6 4 3, ring b4 b5 c4 c5, b4≥4 c1=1 c4≥4 d1=2 e1=1 e3=1 f5=2 f6=1
small 12: 6x6, poles 6 5 3, ring c3 c4 d3 d4, b1=4 b6=1 c3≥3 c5=1 c6=2 d3≥3 f1=2 f4=3
small 13: 6x6, poles 6 5 3, ring b4 b5 c4 c5, b1=1 b4≥3 c4≥3 c6=2 d1=1 d3=2 e1=1
small 14: 6x6, poles 6 5 4, ring d3 d4 e3 e4, a1=2 b2=4 b5=3 c1=2 d4≥3 e1=2 e4≥3 f3=1
small 15: 6x6, poles 6 4 3, ring c4 c5 d4 d5, a4=1 a5=2 a6=2 c4≥3 d4≥3 e1=1
small 16: 6x6, poles 6 5 4, ring c2 c3 d2 d3, a1=1 a6=2 b1=0 c3≥3 d3≥3 f1=4 f4=3
small 17: 6x6, poles 5 4 3, ring b3 b4 c3 c4, a3=2 a5=1 b1=1 b4≥3 c4≥3 e2=2 f2=2
small 18: 6x6, poles 6 5 3, ring d3 d4 e3 e4, a4=1 b1=3 b5=2 c5=2 d3≥4 d6=1 e3≥4 f3=4
small 19: 6x6, poles 6 5 4, ring b3 b4 c3 c4, a1=2 b1=3 b2=3 b3≥3 c3≥3 e1=3 f6=0
small 20: 6x6, poles 6 5 4, ring c4 c5 d4 d5, a6=0 c4≥3 c5=3 d2=3 d4≥3 d6=3 e5=3 f4=5
small 999999: 6x6, poles 6 5 3, ring c4 c5 d4 d5, c4≥4 d1=2 d2=2 d4≥4 e1=2 e3=4 e6=1
small 0: 6x6, poles 6 5 3, ring d4 d5 e4 e5, b1=2 d4≥3 d5=2 e4≥3 e5=2 e6=2 f5=2
small -1: 6x6, poles 6 5 3, ring d4 d5 e4 e5, b1=2 b2=2 b6=4 c1=1 d2=3 d5≥3 e5≥3 f2=3
small -9223372036854775808: 6x6, poles 6 4 3, ring b3 b4 c3 c4, b4≥3 b5=3 c4≥3 f1=1 f3=0
small 9223372036854775807: 6x6, poles 6 5 4, ring b3 b4 c3 c4, a5=2 b3≥4 b5=3 c3≥4 d1=4 e5=0 f3=2
medium 1: 7x7, poles 7 5 5 4, ring d4 d5 d6 e4 e5 e6 f4 f5 f6, b3=4 b5=4 c3=3 c6=2 d1=6 d4≥3 d6=3 e4≥3 f4≥3 f6=1 g6=2
medium 2: 7x7, poles 7 6 5 4, ring c2 c3 c4 d2 d3 d4 e2 e3 e4, a2=4 b1=3 b2=4 b5=4 b7=3 c4≥4 d4≥4 d6=2 d7=3 e4≥4 g5=4
medium 3: 7x7, poles 7 5 4 4, ring d3 d4 d5 e3 e4 e5 f3 f4 f5, a3=2 a6=3 a7=3 b2=1 c7=4 d4≥4 e4≥4 f1=1 f4≥4
medium 4: 7x7, poles 6 5 5 4, ring b2 b3 b4 c2 c3 c4 d2 d3 d4, a4=3 b3≥3 b7=1 c3≥3 d3≥3 d6=0 e2=3 g1=4 g2=4
medium 5: 7x7, poles 7 5 4 4, ring b4 b5 b6 c4 c5 c6 d4 d5 d6, b4≥3 c4≥3 c5=3 d4≥3 e1=1 e6=2 f4=3 f5=3 f6=3 f7=2
medium 6: 7x7, poles 6 5 4 4, ring c3 c4 c5 d3 d4 d5 e3 e4 e5, a7=3 b1=2 b5=2 b7=2 c5≥3 c7=3 d5≥3 d7=2 e2=2 e5≥3
medium 7: 7x7, poles 6 5 4 3, ring b2 b3 b4 c2 c3 c4 d2 d3 d4, a7=3 b4≥3 c4≥3 c5=4 d4≥3 e5=3 f3=1 g4=2 g6=3
medium 8: 7x7, poles 7 5 5 4, ring c2 c3 c4 d2 d3 d4 e2 e3 e4, a5=6 c4≥3 d4≥3 d5=5 e4≥3 e7=4 g1=3 g3=3 g4=3 g6=1
medium 9: 7x7, poles 6 5 5 3, ring c2 c3 c4 d2 d3 d4 e2 e3 e4, a5=0 a6=1 c3≥3 c6=1 d3≥3 d4=2 e3≥3 f2=3 g4=3 g6=3
medium 10: 7x7, poles 7 5 5 4, ring b3 b4 b5 c3 c4 c5 d3 d4 d5, a4=2 b3≥4 b5=4 c3≥4 d3≥4 d7=4 e4=2 e6=3 f5=3 g7=2
medium 999999: 7x7, poles 7 5 4 3, ring d2 d3 d4 e2 e3 e4 f2 f3 f4, a1=2 a2=2 a3=1 c7=3 d3≥3 d4=4 e2=5 e3≥3 e7=3 f3≥3
large 1: 9x7, poles 8 7 6 5 5 4, ring d2 d3 d4 e2 e3 e4 f2 f3 f4, a3=4 b6=2 b7=2 d1=3 d3≥3 d6=4 e1=4 e3≥3 e6=3 f3≥3 g5=4 h2=4
large 2: 9x7, poles 8 6 6 5 5 4, ring e4 e5 e6 f4 f5 f6 g4 g5 g6, a6=4 a7=4 b4=6 c6=3 d5=3 d6=4 e5≥3 e6=4 f5≥3 g1=2 g5≥3 h2=3 h4=1
large 3: 9x7, poles 7 6 6 5 5 4, ring b4 b5 b6 c4 c5 c6 d4 d5 d6, a4=3 a6=3 b6≥3 c4=5 c6≥3 c7=4 d2=4 d6≥3 e1=4 e5=4 g2=4 g3=4 h1=2 i2=3 i4=4
large 4: 9x7, poles 7 6 5 4 4 3, ring b4 b5 b6 c4 c5 c6 d4 d5 d6, a5=3 a6=4 b5≥4 c5≥4 d5≥4 d7=2 e6=2 e7=2 f1=3 f6=3 g5=3 g7=3 h1=3 h2=3 h6=3
large 999999: 9x7, poles 8 6 6 5 4 3, ring b4 b5 b6 c4 c5 c6 d4 d5 d6, a2=1 a4=2 b6≥5 c1=1 c6≥5 d3=4 d6≥5 f4=5 f7=7 g1=3 g2=3 h1=3 i1=4
