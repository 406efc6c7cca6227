batch,charge_temperature,first_crack,development,end_temperature,origin,process,passed
101,189.0,9m15s,1m54s,207.9,colombia,washed,yes
102,187.7,9m08s,1m43s,214.0,colombia,washed,yes
103,209.9,8m23s,1m18s,207.7,kenya,washed,no
104,201.6,8m47s,2m15s,211.8,brazil,honey,yes
105,195.0,8m45s,1m36s,213.3,brazil,washed,yes
106,194.5,11m17s,2m13s,209.8,ethiopia,natural,yes
107,197.8,8m59s,1m26s,209.3,brazil,natural,yes
108,216.8,8m39s,1m48s,210.0,brazil,honey,yes
109,197.6,8m19s,1m22s,208.9,ethiopia,natural,yes
110,188.5,10m29s,1m35s,208.0,colombia,washed,yes
111,189.9,9m10s,1m29s,207.6,colombia,washed,yes
112,193.3,9m26s,1m35s,210.0,ethiopia,washed,yes
113,186.1,9m48s,1m29s,208.6,colombia,washed,yes
114,212.3,9m03s,1m44s,206.5,brazil,washed,yes
115,199.0,8m54s,1m16s,214.1,colombia,honey,no
116,205.8,9m29s,1m22s,207.5,colombia,washed,no
117,206.9,9m47s,1m06s,912.0,kenya,honey,no
118,196.3,9m08s,2m24s,212.5,colombia,honey,yes
119,205.4,8m11s,1m31s,212.4,brazil,washed,yes
120,183.6,8m31s,1m22s,207.9,colombia,washed,yes
121,194.2,9m15s,1m50s,210.9,colombia,washed,yes
122,219.6,7m48s,1m18s,204.9,colombia,washed,no
123,191.6,9m05s,1m33s,211.0,brazil,honey,yes
124,198.2,9m20s,1m54s,211.9,ethiopia,washed,yes
125,198.9,7m57s,1m46s,201.4,ethiopia,washed,yes
126,214.8,8m12s,1m04s,213.5,kenya,washed,no
127,191.2,9m35s,1m28s,209.0,brazil,natural,no
128,198.8,8m20s,1m32s,204.7,kenya,honey,yes
129,213.0,9m33s,2m01s,211.0,kenya,washed,yes
130,196.6,8m15s,1m01s,204.1,ethiopia,washed,yes
131,207.7,9m43s,1m01s,209.2,ethiopia,honey,no
132,200.5,9m40s,1m34s,215.7,colombia,washed,yes
133,193.2,8m42s,1m50s,213.5,brazil,washed,yes
134,199.1,9m24s,1m19s,211.0,colombia,honey,yes
135,186.7,8m52s,1m26s,202.5,kenya,natural,yes
136,217.9,9m15s,2m05s,211.6,ethiopia,natural,no
137,188.1,8m37s,1m24s,211.5,ethiopia,washed,yes
138,207.5,7m09s,1m42s,211.3,ethiopia,washed,no
139,203.2,9m43s,1m36s,210.5,kenya,washed,yes
140,198.8,9m36s,1m27s,205.4,colombia,honey,no
141,198.0,8m32s,0m59s,214.5,kenya,washed,no
142,206.2,10m18s,2m00s,210.2,ethiopia,honey,yes
143,204.1,8m57s,1m58s,204.7,brazil,washed,yes
144,197.0,9m10s,1m14s,220.2,ethiopia,natural,no
145,205.1,8m30s,1m53s,212.1,kenya,natural,yes
146,216.1,9m12s,2m08s,212.8,colombia,natural,no
147,208.8,8m37s,2m17s,210.0,kenya,honey,yes
148,194.3,7m57s,1m11s,211.9,colombia,natural,no
149,187.2,9m52s,1m46s,208.4,colombia,natural,yes
150,203.4,9m47s,1m07s,209.9,brazil,washed,no
151,186.9,9m42s,1m13s,208.2,colombia,washed,no
152,180.4,9m22s,1m41s,206.1,colombia,honey,yes
153,189.7,10m12s,2m16s,206.5,ethiopia,washed,yes
154,184.9,7m58s,1m58s,215.1,brazil,washed,yes
155,202.0,10m00s,1m26s,213.4,kenya,washed,no
156,184.7,8m21s,1m12s,205.5,kenya,washed,yes
157,190.5,9m25s,1m42s,212.3,colombia,washed,yes
158,186.5,8m09s,1m38s,216.5,ethiopia,washed,yes
159,191.9,10m23s,1m49s,224.0,brazil,washed,no
160,202.6,9m12s,1m18s,212.8,kenya,washed,yes
161,195.3,9m04s,2m32s,211.4,brazil,washed,yes
162,191.7,9m21s,2m38s,209.6,colombia,washed,no
163,199.5,8m49s,2m44s,212.0,ethiopia,natural,no
164,188.9,9m33s,2m49s,210.3,kenya,washed,no
165,197.1,8m56s,2m55s,208.7,brazil,honey,no
166,193.6,9m12s,3m02s,211.1,colombia,washed,no
