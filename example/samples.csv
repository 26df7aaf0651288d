time,batch,nozzle,setting,temperature,weights
2025-03-10 08:30,L101,1,454,24,210.9 210.8 210.6 210.2
2025-03-10 08:30,L101,2,448,24,208.5 207.6 208.3 208.5
2025-03-10 08:30,L101,3,438,24,207.4 207.5 208.5 208.6
2025-03-10 08:30,L101,4,452,24,206.9 207.1 207.7 206.8
2025-03-10 08:30,L101,5,445,24,208.9 209.3 209.5 208.6
2025-03-10 08:30,L101,6,454,24,208.5 207.6 208.7 207.7
2025-03-10 08:30,L101,7,438,24,209.3 208.9 209.1 208.7
2025-03-10 08:30,L101,8,444,24,209.3 210.0 210.1 209.5
2025-03-10 08:30,L101,9,438,24,209.8 209.6 209.3 210.1
2025-03-10 08:30,L101,10,444,24,207.0 207.8 208.7 208.1
2025-03-10 08:30,L101,11,438,24,207.5 207.0 206.7 207.4
2025-03-10 08:30,L101,12,447,24,209.3 210.0 209.8 209.6
2025-03-11 08:30,L102,1,471,27,122.3 122.3 122.3 121.7
2025-03-11 08:30,L102,2,476,27,123.2 123.8 123.5 123.3
2025-03-11 08:30,L102,3,468,27,124.1 123.7 123.9 124.4
2025-03-11 08:30,L102,4,475,27,121.6 121.9 121.3 121.6
2025-03-11 08:30,L102,5,466,27,122.7 122.1 122.2 122.6
2025-03-11 08:30,L102,6,476,27,121.9 121.3 121.7 121.5
2025-03-11 08:30,L102,7,462,27,123.2 123.2 123.5 123.1
2025-03-11 08:30,L102,8,466,27,123.4 123.0 122.7 123.1
2025-03-11 08:30,L102,9,464,27,123.9 124.1 124.1 123.9
2025-03-11 08:30,L102,10,471,27,123.0 123.3 123.6 123.0
2025-03-11 08:30,L102,11,461,27,121.4 121.3 122.1 122.0
2025-03-11 08:30,L102,12,465,27,122.2 122.0 122.4 122.5
2025-03-12 08:30,L103,1,442,30,209.0 209.9 210.0 209.7
2025-03-12 08:30,L103,2,441,30,209.6 210.2 209.9 209.6
2025-03-12 08:30,L103,3,432,30,210.2 209.5 210.4 210.8
2025-03-12 08:30,L103,4,448,30,210.2 209.9 209.5 210.1
2025-03-12 08:30,L103,5,436,30,209.4 209.7 210.5 210.1
2025-03-12 08:30,L103,6,447,30,209.3 210.1 210.0 209.8
2025-03-12 08:30,L103,7,430,30,209.5 209.8 210.2 209.8
2025-03-12 08:30,L103,8,434,30,210.4 209.7 210.1 209.7
2025-03-12 08:30,L103,9,428,30,210.8 212.1 207.4 210.1
2025-03-12 08:30,L103,10,438,30,209.7 210.2 209.8 210.4
2025-03-12 08:30,L103,11,433,30,209.6 209.4 209.7 210.1
2025-03-12 08:30,L103,12,437,30,210.4 209.8 210.2 209.8
2025-03-13 08:30,L104,1,482,23,122.2 122.7 123.1 123.3
2025-03-13 08:30,L104,2,482,23,122.6 122.8 122.7 122.3
2025-03-13 08:30,L104,3,471,23,122.8 122.6 121.9 122.6
2025-03-13 08:30,L104,4,470,23,122.7 122.2 122.6 122.2
2025-03-13 08:30,L104,5,476,23,121.8 122.2 122.3 123.7
2025-03-13 08:30,L104,6,488,23,122.5 122.8 122.2 122.2
2025-03-13 08:30,L104,7,469,23,122.5 122.2 122.3 121.4
2025-03-13 08:30,L104,8,474,23,122.7 122.4 122.6 122.3
2025-03-13 08:30,L104,9,467,23,123.6 122.0 121.2 122.0
2025-03-13 08:30,L104,10,478,23,122.1 122.9 122.7 122.6
2025-03-13 08:30,L104,11,473,23,122.4 122.1 121.9 123.2
2025-03-13 08:30,L104,12,477,23,123.0 121.9 122.3 122.1
2025-03-14 08:30,L105,1,449,26,211.4 211.9 210.5 211.4
2025-03-14 08:30,L105,2,448,26,211.0 211.5 211.4 211.5
2025-03-14 08:30,L105,3,439,26,211.0 211.3 211.2 211.5
2025-03-14 08:30,L105,4,438,26,211.0 211.7 211.5 211.6
2025-03-14 08:30,L105,5,443,26,212.0 211.8 211.1 211.0
2025-03-14 08:30,L105,6,455,26,211.1 212.4 211.2 211.5
2025-03-14 08:30,L105,7,436,26,211.5 210.7 210.1 211.6
2025-03-14 08:30,L105,8,441,26,210.8 211.3 211.1 210.9
2025-03-14 08:30,L105,9,435,26,211.7 210.6 209.4 210.0
2025-03-14 08:30,L105,10,445,26,211.3 211.7 212.4 211.5
2025-03-14 08:30,L105,11,440,26,210.9 212.2 211.3 211.3
2025-03-14 08:30,L105,12,444,26,210.9 210.5 211.4 211.6
2025-03-15 08:30,L106,1,472,28,122.1 122.6 122.6 122.9
2025-03-15 08:30,L106,2,467,28,121.7 121.4 121.6 120.8
2025-03-15 08:30,L106,3,462,28,122.5 123.1 123.1 122.6
2025-03-15 08:30,L106,4,461,28,123.1 122.0 122.7 122.6
2025-03-15 08:30,L106,5,466,28,122.7 122.7 122.4 122.0
2025-03-15 08:30,L106,6,479,28,122.7 122.6 122.4 123.2
2025-03-15 08:30,L106,7,460,28,122.8 122.6 123.2 122.7
2025-03-15 08:30,L106,8,465,28,122.7 122.6 122.7 122.5
2025-03-15 08:30,L106,9,458,28,120.6 123.5 121.1 121.6
2025-03-15 08:30,L106,10,469,28,123.3 122.6 123.2 122.2
2025-03-15 08:30,L106,11,469,28,123.5 124.2 123.9 123.3
2025-03-15 08:30,L106,12,467,28,121.9 122.7 122.5 122.6
