batch,charge_temperature,first_crack,development,end_temperature,origin,process,passed
101,189.0,9:15,1:54,207.9,colombia,washed,yes
102,187.7,9:08,1:43,214.0,colombia,washed,yes
103,209.9,8:23,1:18,207.7,kenya,washed,no
104,201.6,8:47,2:15,211.8,brazil,honey,yes
105,195.0,8:45,1:36,213.3,brazil,washed,yes
106,194.5,11:17,2:13,209.8,ethiopia,natural,yes
107,197.8,8:59,1:26,209.3,brazil,natural,yes
108,216.8,8:39,1:48,210.0,brazil,honey,yes
109,197.6,8:19,1:22,208.9,ethiopia,natural,yes
110,188.5,10:29,1:35,208.0,colombia,washed,yes
111,189.9,9:10,1:29,207.6,colombia,washed,yes
112,193.3,9:26,1:35,210.0,ethiopia,washed,yes
113,186.1,9:48,1:29,208.6,colombia,washed,yes
114,212.3,9:03,1:44,206.5,brazil,washed,yes
115,199.0,8:54,1:16,214.1,colombia,honey,no
116,205.8,9:29,1:22,207.5,colombia,washed,no
117,206.9,9:47,1:06,912.0,kenya,honey,no
118,196.3,9:08,2:24,212.5,colombia,honey,yes
119,205.4,8:11,1:31,212.4,brazil,washed,yes
120,183.6,8:31,1:22,207.9,colombia,washed,yes
121,194.2,9:15,1:50,210.9,colombia,washed,yes
122,219.6,7:48,1:18,204.9,colombia,washed,no
123,191.6,9:05,1:33,211.0,brazil,honey,yes
124,198.2,9:20,1:54,211.9,ethiopia,washed,yes
125,198.9,7:57,1:46,201.4,ethiopia,washed,yes
126,214.8,8:12,1:04,213.5,kenya,washed,no
127,191.2,9:35,1:28,209.0,brazil,natural,no
128,198.8,8:20,1:32,204.7,kenya,honey,yes
129,213.0,9:33,2:01,211.0,kenya,washed,yes
130,196.6,8:15,1:01,204.1,ethiopia,washed,yes
131,207.7,9:43,1:01,209.2,ethiopia,honey,no
132,200.5,9:40,1:34,215.7,colombia,washed,yes
133,193.2,8:42,1:50,213.5,brazil,washed,yes
134,199.1,9:24,1:19,211.0,colombia,honey,yes
135,186.7,8:52,1:26,202.5,kenya,natural,yes
136,217.9,9:15,2:05,211.6,ethiopia,natural,no
137,188.1,8:37,1:24,211.5,ethiopia,washed,yes
138,207.5,7:09,1:42,211.3,ethiopia,washed,no
139,203.2,9:43,1:36,210.5,kenya,washed,yes
140,198.8,9:36,1:27,205.4,colombia,honey,no
141,198.0,8:32,0:59,214.5,kenya,washed,no
142,206.2,10:18,2:00,210.2,ethiopia,honey,yes
143,204.1,8:57,1:58,204.7,brazil,washed,yes
144,197.0,9:10,1:14,220.2,ethiopia,natural,no
145,205.1,8:30,1:53,212.1,kenya,natural,yes
146,216.1,9:12,2:08,212.8,colombia,natural,no
147,208.8,8:37,2:17,210.0,kenya,honey,yes
148,194.3,7:57,1:11,211.9,colombia,natural,no
149,187.2,9:52,1:46,208.4,colombia,natural,yes
150,203.4,9:47,1:07,209.9,brazil,washed,no
151,186.9,9:42,1:13,208.2,colombia,washed,no
152,180.4,9:22,1:41,206.1,colombia,honey,yes
153,189.7,10:12,2:16,206.5,ethiopia,washed,yes
154,184.9,7:58,1:58,215.1,brazil,washed,yes
155,202.0,10:00,1:26,213.4,kenya,washed,no
156,184.7,8:21,1:12,205.5,kenya,washed,yes
157,190.5,9:25,1:42,212.3,colombia,washed,yes
158,186.5,8:09,1:38,216.5,ethiopia,washed,yes
159,191.9,10:23,1:49,224.0,brazil,washed,no
160,202.6,9:12,1:18,212.8,kenya,washed,yes
161,195.3,9:04,2:32,211.4,brazil,washed,yes
162,191.7,9:21,2:38,209.6,colombia,washed,no
163,199.5,8:49,2:44,212.0,ethiopia,natural,no
164,188.9,9:33,2:49,210.3,kenya,washed,no
165,197.1,8:56,2:55,208.7,brazil,honey,no
166,193.6,9:12,3:02,211.1,colombia,washed,no
