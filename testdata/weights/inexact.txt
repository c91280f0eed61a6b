# These weights use every digit of a double, and there are enough for a vector loop to take some.
bias 0.1
0.24580338977940386
59.03871311313933
-9.419895434327705
0.055191713487143385
0.029794910627384843
-7.735880706937113
7.368909157301906
8.752171847186085
-0.050133857111462676
-0.018369789005097205
8.326907436171037
-0.006807915752839236
-72.24651632021937
-0.01103286277249571
-0.009964502755949307
-0.05810872350097643
0.09202542004349992
0.7448155308736037
-0.03726972645300928
0.007844693774162127
-0.06366626629087926
9.331286246343907
-0.4024222042922645
-0.017018657675450966
-0.4723761221000595
-39.7281798461075
17.228251700674168
0.35586849909538243
-0.8679550988978457
6.3703614929414165
0.039283961528231354
-0.003756322752627228
-0.008859981409284201
0.8984409533410522
0.006897617787762593
