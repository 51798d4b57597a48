Simulated: 1.013 mmol of phosphoric acid in 50 mL of water
Volume (mL),pH
0.00,2.055
1.00,2.117
2.00,2.196
3.00,2.277
4.00,2.371
5.00,2.467
6.00,2.590
7.00,2.734
8.00,2.925
9.00,3.225
9.55,3.528
9.84,3.831
9.99,4.130
10.07,4.422
10.12,4.690
10.17,4.974
10.24,5.285
10.36,5.575
10.59,5.878
11.01,6.180
11.75,6.480
12.75,6.743
13.75,6.943
14.75,7.124
15.75,7.291
16.75,7.480
17.75,7.678
18.75,7.956
19.44,8.254
19.83,8.550
20.05,8.856
20.17,9.173
20.24,9.459
20.30,9.766
20.38,10.063
20.52,10.363
20.79,10.670
21.32,10.963
22.32,11.256
23.32,11.423
24.32,11.555
25.32,11.646
26.32,11.725
