{"marks":{"yellowing":266,"first_crack":476,"tipped":590},"curve":{"readings":[{"second":2,"temperature":207.9},{"second":4,"temperature":200.1},{"second":6,"temperature":192.6},{"second":8,"temperature":185.7},{"second":10,"temperature":179.0},{"second":12,"temperature":172.8},{"second":14,"temperature":166.9},{"second":16,"temperature":161.2},{"second":18,"temperature":156.0},{"second":20,"temperature":151.4},{"second":22,"temperature":146.9},{"second":24,"temperature":142.9},{"second":26,"temperature":139.1},{"second":28,"temperature":135.7},{"second":30,"temperature":132.4},{"second":32,"temperature":129.2},{"second":34,"temperature":126.4},{"second":36,"temperature":123.6},{"second":38,"temperature":120.8},{"second":40,"temperature":118.4},{"second":42,"temperature":116.3},{"second":44,"temperature":114.3},{"second":46,"temperature":112.3},{"second":48,"temperature":110.5},{"second":50,"temperature":109.0},{"second":52,"temperature":107.6},{"second":54,"temperature":106.5},{"second":56,"temperature":105.5},{"second":58,"temperature":104.6},{"second":60,"temperature":103.7},{"second":62,"temperature":103.0},{"second":64,"temperature":102.3},{"second":66,"temperature":101.8},{"second":68,"temperature":101.3},{"second":70,"temperature":100.8},{"second":72,"temperature":100.7},{"second":74,"temperature":100.4},{"second":76,"temperature":100.3},{"second":78,"temperature":100.2},{"second":80,"temperature":100.4},{"second":82,"temperature":100.4},{"second":84,"temperature":100.3},{"second":86,"temperature":100.5},{"second":88,"temperature":100.7},{"second":90,"temperature":100.9},{"second":92,"temperature":101.2},{"second":94,"temperature":101.4},{"second":96,"temperature":101.7},{"second":98,"temperature":102.0},{"second":100,"temperature":102.3},{"second":102,"temperature":102.8},{"second":104,"temperature":103.3},{"second":106,"temperature":103.8},{"second":108,"temperature":104.2},{"second":110,"temperature":104.8},{"second":112,"temperature":105.2},{"second":114,"temperature":105.9},{"second":116,"temperature":106.6},{"second":118,"temperature":107.2},{"second":120,"temperature":107.9},{"second":122,"temperature":108.7},{"second":124,"temperature":109.4},{"second":126,"temperature":110.1},{"second":128,"temperature":110.7},{"second":130,"temperature":111.4},{"second":132,"temperature":112.1},{"second":134,"temperature":112.8},{"second":136,"temperature":113.5},{"second":138,"temperature":114.1},{"second":140,"temperature":114.8},{"second":142,"temperature":115.4},{"second":144,"temperature":116.0},{"second":146,"temperature":116.9},{"second":148,"temperature":117.6},{"second":150,"temperature":118.2},{"second":152,"temperature":118.8},{"second":154,"temperature":119.4},{"second":156,"temperature":120.1},{"second":158,"temperature":120.9},{"second":160,"temperature":121.5},{"second":162,"temperature":122.1},{"second":164,"temperature":122.8},{"second":166,"temperature":123.3},{"second":168,"temperature":124.0},{"second":170,"temperature":124.7},{"second":172,"temperature":125.3},{"second":174,"temperature":125.9},{"second":176,"temperature":126.4},{"second":178,"temperature":127.1},{"second":180,"temperature":127.9},{"second":182,"temperature":128.3},{"second":184,"temperature":129.1},{"second":186,"temperature":129.7},{"second":188,"temperature":130.3},{"second":190,"temperature":130.9},{"second":192,"temperature":131.5},{"second":194,"temperature":132.1},{"second":196,"temperature":132.7},{"second":198,"temperature":133.2},{"second":200,"temperature":133.7},{"second":202,"temperature":134.5},{"second":204,"temperature":135.1},{"second":206,"temperature":135.6},{"second":208,"temperature":136.2},{"second":210,"temperature":136.8},{"second":212,"temperature":137.4},{"second":214,"temperature":137.9},{"second":216,"temperature":138.6},{"second":218,"temperature":139.2},{"second":220,"temperature":139.7},{"second":222,"temperature":140.3},{"second":224,"temperature":140.7},{"second":226,"temperature":141.3},{"second":228,"temperature":141.9},{"second":230,"temperature":142.6},{"second":232,"temperature":143.2},{"second":234,"temperature":143.7},{"second":236,"temperature":144.3},{"second":238,"temperature":144.8},{"second":240,"temperature":145.3},{"second":242,"temperature":145.9},{"second":244,"temperature":146.4},{"second":246,"temperature":146.8},{"second":248,"temperature":147.4},{"second":250,"temperature":147.9},{"second":252,"temperature":148.6},{"second":254,"temperature":149.0},{"second":256,"temperature":149.5},{"second":258,"temperature":150.2},{"second":260,"temperature":150.6},{"second":262,"temperature":151.1},{"second":264,"temperature":151.6},{"second":266,"temperature":152.2},{"second":268,"temperature":152.7},{"second":270,"temperature":153.2},{"second":272,"temperature":153.8},{"second":274,"temperature":154.3},{"second":276,"temperature":154.7},{"second":278,"temperature":155.3},{"second":280,"temperature":155.7},{"second":282,"temperature":156.3},{"second":284,"temperature":156.8},{"second":286,"temperature":157.2},{"second":288,"temperature":157.7},{"second":290,"temperature":158.4},{"second":292,"temperature":158.8},{"second":294,"temperature":159.2},{"second":296,"temperature":159.8},{"second":298,"temperature":160.3},{"second":300,"temperature":160.6},{"second":302,"temperature":161.1},{"second":304,"temperature":161.6},{"second":306,"temperature":162.2},{"second":308,"temperature":162.5},{"second":310,"temperature":163.1},{"second":312,"temperature":163.6},{"second":314,"temperature":164.0},{"second":316,"temperature":164.4},{"second":318,"temperature":165.1},{"second":320,"temperature":165.5},{"second":322,"temperature":165.9},{"second":324,"temperature":166.3},{"second":326,"temperature":166.8},{"second":328,"temperature":167.2},{"second":330,"temperature":167.7},{"second":332,"temperature":168.1},{"second":334,"temperature":168.6},{"second":336,"temperature":168.9},{"second":338,"temperature":169.4},{"second":340,"temperature":170.0},{"second":342,"temperature":170.5},{"second":344,"temperature":170.8},{"second":346,"temperature":171.3},{"second":348,"temperature":171.6},{"second":350,"temperature":172.2},{"second":352,"temperature":172.6},{"second":354,"temperature":173.0},{"second":356,"temperature":173.3},{"second":358,"temperature":173.7},{"second":360,"temperature":174.3},{"second":362,"temperature":174.6},{"second":364,"temperature":175.2},{"second":366,"temperature":175.6},{"second":368,"temperature":175.9},{"second":370,"temperature":176.3},{"second":372,"temperature":176.8},{"second":374,"temperature":177.3},{"second":376,"temperature":177.6},{"second":378,"temperature":178.0},{"second":380,"temperature":178.3},{"second":382,"temperature":178.7},{"second":384,"temperature":179.1},{"second":386,"temperature":179.6},{"second":388,"temperature":179.9},{"second":390,"temperature":180.3},{"second":392,"temperature":180.6},{"second":394,"temperature":181.2},{"second":396,"temperature":181.5},{"second":398,"temperature":181.9},{"second":400,"temperature":182.2},{"second":402,"temperature":182.8},{"second":404,"temperature":183.1},{"second":406,"temperature":183.3},{"second":408,"temperature":183.7},{"second":410,"temperature":184.1},{"second":412,"temperature":184.7},{"second":414,"temperature":185.0},{"second":416,"temperature":185.2},{"second":418,"temperature":185.6},{"second":420,"temperature":186.0},{"second":422,"temperature":186.4},{"second":424,"temperature":186.8},{"second":426,"temperature":187.0},{"second":428,"temperature":187.5},{"second":430,"temperature":187.8},{"second":432,"temperature":188.1},{"second":434,"temperature":188.6},{"second":436,"temperature":188.8},{"second":438,"temperature":189.2},{"second":440,"temperature":189.4},{"second":442,"temperature":189.8},{"second":444,"temperature":190.3},{"second":446,"temperature":190.5},{"second":448,"temperature":190.9},{"second":450,"temperature":191.2},{"second":452,"temperature":191.6},{"second":454,"temperature":191.8},{"second":456,"temperature":192.1},{"second":458,"temperature":192.5},{"second":460,"temperature":192.9},{"second":462,"temperature":193.2},{"second":464,"temperature":193.6},{"second":466,"temperature":193.9},{"second":468,"temperature":194.0},{"second":470,"temperature":194.4},{"second":472,"temperature":194.6},{"second":474,"temperature":194.9},{"second":476,"temperature":195.2},{"second":478,"temperature":195.7},{"second":480,"temperature":196.0},{"second":482,"temperature":196.3},{"second":484,"temperature":196.5},{"second":486,"temperature":196.9},{"second":488,"temperature":197.2},{"second":490,"temperature":197.4},{"second":492,"temperature":197.7},{"second":494,"temperature":197.9},{"second":496,"temperature":198.2},{"second":498,"temperature":198.5},{"second":500,"temperature":199.0},{"second":502,"temperature":199.2},{"second":504,"temperature":199.5},{"second":506,"temperature":199.7},{"second":508,"temperature":199.9},{"second":510,"temperature":200.3},{"second":512,"temperature":200.6},{"second":514,"temperature":200.7},{"second":516,"temperature":201.1},{"second":518,"temperature":201.2},{"second":520,"temperature":201.5},{"second":522,"temperature":201.9},{"second":524,"temperature":202.0},{"second":526,"temperature":202.3},{"second":528,"temperature":202.7},{"second":530,"temperature":202.9},{"second":532,"temperature":203.0},{"second":534,"temperature":203.3},{"second":536,"temperature":203.6},{"second":538,"temperature":203.9},{"second":540,"temperature":204.0},{"second":542,"temperature":204.5},{"second":544,"temperature":204.6},{"second":546,"temperature":204.9},{"second":548,"temperature":205.2},{"second":550,"temperature":205.3},{"second":552,"temperature":205.5},{"second":554,"temperature":205.8},{"second":556,"temperature":205.9},{"second":558,"temperature":206.3},{"second":560,"temperature":206.3},{"second":562,"temperature":206.5},{"second":564,"temperature":207.0},{"second":566,"temperature":207.1},{"second":568,"temperature":207.3},{"second":570,"temperature":207.5},{"second":572,"temperature":207.7},{"second":574,"temperature":207.8},{"second":576,"temperature":208.3},{"second":578,"temperature":208.5},{"second":580,"temperature":208.7},{"second":582,"temperature":208.7},{"second":584,"temperature":208.9},{"second":586,"temperature":209.2},{"second":588,"temperature":209.5},{"second":590,"temperature":209.6}]}}