# A made-up batch. It yellows at about 4:55 and cracks at about 8:30, and then nearly stalls.
# The readings at 0:40 and 6:00 are wild.
0,216.1
2,207.8
4,199.7
6,192.1
8,185.1
10,178.3
12,171.9
14,165.8
16,160.2
18,155.0
20,150.1
22,145.5
24,141.4
26,137.7
28,134.2
30,130.8
32,127.6
34,124.4
36,121.5
38,118.7
40,0.0
42,113.7
44,111.5
46,109.4
48,107.5
50,105.9
52,104.2
54,102.8
56,101.5
58,100.4
60,99.5
62,98.5
64,97.8
66,97.2
68,96.4
70,95.7
72,95.3
74,94.8
76,94.4
78,94.2
80,93.9
82,93.7
84,93.5
86,93.6
88,93.6
90,93.5
92,93.7
94,93.8
96,93.9
98,94.1
100,94.2
102,94.6
104,94.7
106,95.1
108,95.3
110,95.8
112,96.2
114,96.5
116,97.0
118,97.6
120,98.0
122,98.5
124,99.0
126,99.6
128,100.4
130,100.9
132,101.7
134,102.2
136,103.0
138,103.5
140,104.3
142,104.9
144,105.5
146,106.1
148,106.8
150,107.4
152,107.9
154,108.5
156,109.2
158,110.0
160,110.5
162,111.0
164,111.8
166,112.4
168,113.0
170,113.5
172,114.2
174,114.6
176,115.4
178,115.9
180,116.5
182,117.3
184,117.7
186,118.4
188,119.0
190,119.5
192,120.1
194,120.8
196,121.3
198,121.9
200,122.4
202,123.0
204,123.5
206,124.2
208,124.7
210,125.5
212,125.8
214,126.5
216,126.9
218,127.5
220,128.2
222,128.6
224,129.2
226,129.9
228,130.4
230,130.8
232,131.6
234,132.0
236,132.5
238,133.1
240,133.7
242,134.3
244,134.7
246,135.3
248,135.7
250,136.4
252,137.0
254,137.5
256,138.1
258,138.5
260,139.1
262,139.6
264,140.0
266,140.5
268,141.1
270,141.5
272,142.0
274,142.6
276,143.2
278,143.5
280,144.2
282,144.6
284,145.1
286,145.5
288,146.2
290,146.6
292,147.1
294,147.6
296,148.0
298,148.6
300,149.0
302,149.4
304,149.9
306,150.4
308,150.9
310,151.5
312,151.9
314,152.5
316,153.0
318,153.5
320,153.8
322,154.3
324,154.7
326,155.3
328,155.7
330,156.2
332,156.7
334,157.0
336,157.5
338,158.0
340,158.3
342,158.8
344,159.3
346,159.7
348,160.3
350,160.6
352,161.0
354,161.5
356,161.9
358,162.4
360,412.0
362,163.3
364,163.7
366,164.2
368,164.5
370,165.1
372,165.6
374,165.9
376,166.3
378,166.7
380,167.1
382,167.4
384,167.9
386,168.4
388,168.7
390,169.1
392,169.7
394,170.0
396,170.4
398,170.9
400,171.2
402,171.6
404,172.1
406,172.4
408,172.7
410,173.3
412,173.5
414,173.9
416,174.5
418,174.8
420,175.0
422,175.5
424,175.9
426,176.3
428,176.6
430,177.1
432,177.3
434,177.7
436,178.1
438,178.6
440,178.8
442,179.3
444,179.6
446,180.0
448,180.3
450,180.7
452,181.1
454,181.4
456,181.7
458,182.1
460,182.4
462,182.9
464,183.2
466,183.7
468,183.9
470,184.1
472,184.6
474,185.0
476,185.3
478,185.6
480,185.9
482,186.3
484,186.7
486,186.9
488,187.3
490,187.6
492,188.0
494,188.3
496,188.7
498,189.0
500,189.1
502,189.4
504,189.8
506,190.1
508,190.4
510,190.8
512,191.1
514,191.3
516,191.6
518,191.7
520,192.0
522,192.4
524,192.4
526,192.7
528,192.8
530,193.0
532,193.4
534,193.6
536,193.7
538,193.7
540,193.9
542,194.0
544,194.2
546,194.3
548,194.4
550,194.5
552,194.5
554,194.7
556,194.9
558,194.9
560,194.9
562,195.1
564,195.3
566,195.3
568,195.6
570,195.6
572,195.8
574,195.9
576,196.2
578,196.3
580,196.5
582,196.5
584,196.8
586,196.9
588,197.2
590,197.5
592,197.5
594,197.8
596,198.0
598,198.2
600,198.5
602,198.7
604,198.9
606,199.0
608,199.3
610,199.4
612,199.7
614,199.9
616,200.1
618,200.3
620,200.3
622,200.6
624,200.8
626,201.0
628,201.3
630,201.4
632,201.4
634,201.7
636,202.0
638,202.2
640,202.3
642,202.6
644,202.6
646,203.0
648,203.1
650,203.2
652,203.5
654,203.7
656,203.7
658,204.0
660,204.2
662,204.2
664,204.5
666,204.7
668,204.7
670,205.1
672,205.1
674,205.4
676,205.5
678,205.6
680,205.8
682,206.0
684,206.1
686,206.4
688,206.4
690,206.5
692,206.8
694,207.1
696,207.2
698,207.4
700,207.5
702,207.7
704,207.7
706,207.9
708,208.1
710,208.1
712,208.3
714,208.6
716,208.6
718,208.9
