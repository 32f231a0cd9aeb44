{"body":[-0.267,19.949,-1.414,-0.099,0.19,-0.063],"joints":[[3500386,3500386,-0.639],[2341703,2329600,-2.559],[2339871,2329600,-2.645],[3295746,2329600,-2.661],[3048616,3048616,0.618],[2331563,2329600,-2.723],[2331511,2329600,-2.499],[3500037,2329592,-2.229],[3500074,3500074,-2.573],[2338566,2329600,0.508],[2335600,2329600,0.754],[2542792,2329600,0.914],[3500660,3500660,2.512],[3500040,2171234,-0.523],[2342273,2329600,-0.391],[2342579,2329600,-0.36],[2013786,2000000,0.439],[1736202,1728000,0.379],[3500001,1440000,0.247],[1262473,864000,0.053],[1254480,1241435,2.755],[1144991,782610,3.103],[2158921,2156000,-2.964],[2156619,2156000,-3.108],[0,0,-2.812]]}
{"body":[-4.017,30.196,0.002,0,-0.0,-0.963],"joints":[[3500036,3500036,-1.7],[2329785,2329600,-2.692],[2086900,2086900,-3.14],[1121123,1121123,2.101],[3500033,3500033,1.594],[2329646,2329600,2.57],[2148338,2148206,3],[3135037,1146572,-2.33],[0,0,-0.37],[0,0,0.009],[0,0,0.064],[0,0,0.188],[0,0,0.408],[0,0,-0.023],[0,0,-0.086],[0,0,-0.216],[3500003,2000000,0.063],[3500006,711356,0.126],[3298638,748178,-3.124],[1263509,207066,3.138],[0,0,0.073],[0,0,0.073],[0,0,0.073],[0,0,0.073],[0,0,0.073]]}
{"body":[4.473,29.635,0.003,0,0,0.993],"joints":[[0,0,-2.952],[0,0,2.968],[0,0,2.924],[0,0,2.832],[0,0,1.735],[0,0,2.914],[0,0,3.071],[0,0,-2.953],[3500049,3500049,-1.513],[2330174,2329600,-0.588],[2422358,1967385,0.071],[3275631,1064248,0.291],[3500064,3500064,1.497],[2330222,2329600,0.582],[2143036,1979592,-0.08],[3134422,1006358,-0.352],[0,0,3.089],[0,0,3.084],[0,0,3.074],[0,0,3.042],[2729790,867254,2.984],[1094553,765507,0.013],[1246419,1246419,-0.033],[1717289,1717289,-3.114],[2704205,2156000,-3.092]]}
{"body":[-0.004,41.453,1.505,0.791,-0.0,0],"joints":[[0,0,1.238],[0,0,1.501],[0,0,1.638],[0,0,1.751],[3415697,3415697,0.641],[2331297,2329600,3.049],[2331507,2329600,-2.533],[3500014,1439962,-1.722],[0,0,1.803],[0,0,1.395],[0,0,1.311],[0,0,1.146],[1924680,1924680,2.962],[0,0,-1.248],[2094878,2094878,-0.546],[2329813,2329600,-0.725],[2032030,2000000,1.146],[1761612,1728000,1.058],[2942939,1440000,1.139],[862618,861640,2.369],[1250629,1250629,2.142],[0,0,1.869],[0,0,1.868],[0,0,1.867],[0,0,1.865]]}
{"body":[0,52,0,0,-0.0,-0.0],"joints":[[0,0,-0.001],[0,0,1.708],[0,0,2.027],[0,0,2.353],[1436286,1436286,0.546],[385650,385650,-2.56],[748691,748691,-2.617],[769373,769373,-2.601],[0,0,-2.56],[0,0,0.411],[0,0,0.456],[0,0,0.501],[0,0,2.572],[0,0,-0.461],[0,0,-0.508],[0,0,-0.53],[2001312,2000000,0.001],[1728540,1728000,0.043],[390148,390148,0.059],[0,0,0.042],[0,0,3.092],[0,0,3.092],[0,0,3.092],[0,0,3.092],[0,0,3.092]]}
{"body":[0.074,52.232,0.007,-0.0,0,-0.01],"joints":[[0,0,-0.233],[0,0,2.445],[0,0,2.542],[0,0,2.631],[0,0,0.421],[0,0,0.18],[0,0,-0.03],[0,0,-2.103],[973957,970691,-2.724],[153643,153643,0.201],[560409,559966,0.536],[716919,716919,0.366],[218079,218079,2.621],[0,0,-0.091],[95121,95121,-0.522],[306760,306760,-0.503],[0,0,0.035],[0,0,0.04],[0,0,0.033],[0,0,0.025],[1268612,1267200,3.095],[986361,985600,3.123],[91626,91626,3.095],[0,0,-3.132],[0,0,-3.127]]}
{"body":[-2.877,38.725,2.32,0.002,0.017,-0.3],"joints":[[1447390,1447390,-0.582],[0,0,2.56],[2282675,2282675,2.622],[2329666,2329600,2.65],[2067696,2067696,0.716],[308084,308084,-2.723],[2329636,2329600,-2.614],[2294584,2294584,-2.795],[3165897,3165897,-2.698],[1212220,1210604,0.904],[1601562,1601562,0.646],[1020321,1020321,0.057],[2624362,2624362,2.592],[0,0,-0.678],[2329818,2329600,-0.542],[565453,565453,-0.533],[940269,940269,-0.239],[0,0,-0.001],[0,0,-0.001],[0,0,-0.001],[1267401,1267200,3.14],[212966,212966,-3.084],[0,0,3.106],[0,0,3.106],[0,0,3.105]]}
{"body":[4.477,29.633,0.009,0,0,0.993],"joints":[[0,0,-3.065],[0,0,2.873],[0,0,2.836],[0,0,2.777],[0,0,1.01],[0,0,2.334],[0,0,2.861],[0,0,-2.9],[3500048,3500048,-1.55],[2330710,2329600,-0.607],[2959288,1999469,0.025],[3462679,1076022,0.25],[3500065,3500065,1.52],[2330099,2329600,0.593],[2469993,2001135,-0.049],[3226465,1006103,-0.334],[2021244,2000000,3.11],[1736971,1728000,3.096],[2006100,1440000,3.141],[2503246,864000,3.022],[2640363,857526,2.971],[1108818,728144,0.043],[1272599,1272599,-0.028],[1579074,1579074,-3.019],[2472524,2156000,-3.103]]}
{"body":[0.002,52,0,-0.0,-0.0,0],"joints":[[0,0,-0.089],[0,0,1.548],[0,0,2],[0,0,2.375],[0,0,0.297],[0,0,-1.612],[0,0,-2.182],[0,0,-2.467],[0,0,-2.072],[0,0,0.107],[0,0,0.233],[0,0,0.389],[0,0,1.994],[0,0,0.073],[0,0,-0.123],[0,0,-0.345],[2002894,2000000,0.069],[1729612,1728000,0.064],[3500008,1440000,0.088],[3500012,864000,0.162],[1267690,1267200,3.117],[3500005,985600,3.101],[3500011,2156000,3.101],[3500008,330328,3.102],[3500004,70092,3.122]]}
{"body":[-4.024,30.193,0.003,0,-0.0,-0.963],"joints":[[3500030,3500030,-1.65],[2329616,2329600,-2.588],[2062534,2062512,3.129],[2383245,1063667,2.528],[3500033,3500033,1.645],[2483663,2324024,2.578],[2071574,2071574,-3.133],[2608885,1072315,-2.574],[0,0,-0.433],[0,0,0.119],[0,0,0.177],[0,0,0.293],[0,0,1.612],[0,0,0.147],[0,0,-0.019],[0,0,-0.261],[0,0,0.03],[0,0,0.029],[0,0,0.029],[0,0,0.029],[0,0,0.073],[0,0,0.073],[0,0,0.073],[0,0,0.073],[0,0,0.073]]}
{"body":[-0.002,52.018,0.006,-0.0,-0.0,0.001],"joints":[[7726,7726,-0.412],[0,0,3],[0,0,2.881],[28894,28894,2.509],[8281,8281,0.676],[0,0,-2.809],[0,0,-2.747],[27244,27244,-2.64],[0,0,-0.448],[0,0,0.106],[0,0,0.164],[0,0,0.284],[0,0,1.913],[0,0,0.312],[0,0,0.053],[0,0,-0.26],[2002894,2000000,0.083],[1729613,1728000,0.082],[3500008,1440000,0.067],[3500012,864000,0.108],[0,0,3.084],[0,0,3.084],[0,0,3.084],[0,0,3.084],[0,0,3.084]]}
{"body":[-0.645,23.653,15.69,1.801,0.008,0.013],"joints":[[1462001,1462001,0.036],[1856951,1856951,2.088],[3304824,3304824,1.856],[2059008,2059008,2.216],[1456788,1456000,-0.373],[1456167,1456000,-1.571],[1456250,1456000,-2.169],[1555277,1456000,-2.402],[3500022,3499962,-3.093],[3381987,3381987,1.189],[3500028,3500028,0.942],[3500025,3500025,0.338],[1456672,1456000,-2.898],[1706875,1456000,-1.688],[1456269,1456000,-1.156],[1456292,1456000,-0.905],[3500014,1171644,1.447],[3500010,176510,-2.09],[1647709,1440000,1.932],[2669483,864000,2.177],[3500002,1267200,1.908],[3047708,985600,2.806],[2525008,2156000,-3.046],[2647220,984671,0.241],[2203954,2156000,0.152]]}
