Ship: Merlion Star (sample)
Ports: Singapore, Port Klang, Colombo, Jeddah, Rotterdam

Container, Length, Slot, Destination
PDRU7730138, 40, 020002, Rotterdam
PDRU2052064, 40, 020004, Rotterdam
MRLU2534686, 40, 020006, Rotterdam
KTAU5629900, 40, 020008, Jeddah
SELU1100406, 40, 020082, Colombo
PDRU4449343, 40, 020084, Colombo
SELU5049283, 40, 020102, Rotterdam
MRLU1778899, 40, 020104, Rotterdam
MRLU3188720, 40, 020106, Rotterdam
PDRU7675107, 40, 020108, Jeddah
KTAU1162628, 40, 020182, Colombo
PDRU4865839, 40, 020184, Colombo
SELU7523703, 40, 020202, Rotterdam
TMSU2334000, 40, 020204, Rotterdam
PDRU6072217, 40, 020206, Rotterdam
PDRU2423313, 40, 020208, Jeddah
TMSU2917081, 40, 020282, Colombo
KTAU4259099, 40, 020284, Colombo
KTAU9575274, 40, 020382, Colombo
PDRU3616180, 40, 020482, Colombo
KTAU2661730, 20, 050202, Jeddah
PDRU3061395, 20, 050204, Jeddah
TMSU6059545, 40, 060002, Jeddah
PDRU1823104, 40, 060004, Jeddah
TMSU1497045, 40, 060006, Colombo
MRLU2143444, 40, 060008, Colombo
MRLU6372449, 40, 060082, Port Klang
SELU3499888, 40, 060084, Singapore
TMSU3694640, 40, 060086, Singapore
TMSU9637307, 40, 060102, Jeddah
PDRU6148502, 40, 060104, Jeddah
SELU6453371, 40, 060106, Colombo
KTAU8553455, 40, 060108, Colombo
MRLU2325407, 40, 060182, Port Klang
KTAU6025823, 40, 060184, Singapore
PDRU7852521, 40, 060206, Colombo
PDRU7441433, 40, 060208, Colombo
MRLU3938316, 40, 060282, Port Klang
KTAU3138873, 40, 060284, Singapore
MRLU1725137, 40, 060286, Singapore
SELU5314129, 40, 060302, Rotterdam
TMSU3611624, 40, 060304, Rotterdam
MRLU1488610, 40, 060306, Rotterdam
KTAU3956587, 40, 060308, Jeddah
SELU6567970, 40, 060382, Colombo
PDRU2379709, 40, 060384, Port Klang
MRLU4797362, 40, 060386, Singapore
KTAU5722211, 40, 060402, Rotterdam
SELU7888430, 40, 060404, Rotterdam
PDRU7128305, 40, 060406, Rotterdam
KTAU7185298, 40, 060408, Jeddah
MRLU1187638, 40, 060482, Colombo
TMSU4748360, 40, 060486, Singapore
SELU1351715, 40, 060582, Colombo
MRLU7274391, 40, 060584, Port Klang
MRLU6056604, 40, 060682, Colombo
MRLU8659823, 40, 060684, Port Klang
SELU4343950, 20, 070202, Jeddah
KTAU1759505, 20, 070204, Jeddah
MRLU5751005, 40, 100002, Colombo
PDRU4856400, 40, 100004, Colombo
MRLU8728924, 40, 100006, Singapore
KTAU9318002, 40, 100008, Singapore
SELU4689244, 40, 100082, Singapore
MRLU8184271, 40, 100084, Singapore
TMSU1814427, 40, 100086, Singapore
TMSU9289325, 40, 100088, Singapore
MRLU6242105, 40, 100102, Colombo
PDRU1152388, 40, 100104, Colombo
PDRU7944356, 40, 100106, Singapore
TMSU4975955, 40, 100108, Singapore
PDRU1130516, 40, 100182, Singapore
PDRU1757580, 40, 100184, Singapore
MRLU1950518, 40, 100186, Jeddah
MRLU3696974, 40, 100188, Singapore
TMSU8635803, 40, 100202, Colombo
SELU5073058, 40, 100204, Colombo
PDRU5799916, 40, 100206, Singapore
TMSU5850947, 40, 100208, Singapore
PDRU1878529, 40, 100282, Singapore
PDRU8866520, 40, 100284, Singapore
PDRU1312362, 40, 100286, Singapore
SELU7304937, 40, 100288, Singapore
MRLU6043192, 40, 100302, Rotterdam
MRLU3414047, 40, 100304, Rotterdam
MRLU6214058, 40, 100306, Jeddah
PDRU7921983, 40, 100308, Jeddah
TMSU3682572, 40, 100382, Jeddah
MRLU4858241, 40, 100384, Colombo
SELU2501770, 40, 100386, Colombo
PDRU3124148, 40, 100388, Port Klang
PDRU2778458, 40, 100402, Rotterdam
SELU7920491, 40, 100404, Rotterdam
TMSU6225163, 40, 100406, Jeddah
KTAU4428434, 40, 100408, Jeddah
TMSU7982454, 40, 100482, Jeddah
SELU3081481, 40, 100484, Colombo
TMSU9427548, 40, 100486, Colombo
KTAU3245932, 40, 100488, Port Klang
TMSU3302435, 40, 100502, Rotterdam
PDRU4318600, 40, 100504, Rotterdam
KTAU2427911, 40, 100506, Jeddah
KTAU6205830, 40, 100508, Jeddah
SELU9777585, 40, 100582, Jeddah
MRLU8457653, 40, 100584, Colombo
MRLU3902416, 40, 100586, Colombo
KTAU2183100, 40, 100602, Rotterdam
TMSU5942489, 40, 100604, Rotterdam
SELU3244790, 40, 100606, Jeddah
TMSU5011300, 40, 100608, Jeddah
PDRU6178657, 40, 100682, Jeddah
SELU8510700, 40, 100684, Colombo
PDRU5744560, 40, 100686, Colombo
SELU1783067, 40, 100782, Jeddah
MRLU3916338, 40, 100784, Colombo
PDRU1435032, 40, 100786, Colombo
SELU6982987, 40, 100882, Jeddah
SELU4240417, 40, 100884, Colombo
PDRU1200423, 40, 100886, Colombo
KTAU5248714, 20, 130002, Jeddah
TMSU2991432, 20, 130004, Port Klang
MRLU9065786, 20, 130102, Jeddah
SELU3489410, 20, 130202, Jeddah
KTAU9355541, 20, 130204, Singapore
MRLU7597434, 20, 130502, Rotterdam
MRLU5681696, 20, 130602, Rotterdam
MRLU7605653, 20, 130604, Jeddah
PDRU7868620, 20, 130882, Colombo
SELU1817552, 40, 140006, Singapore
KTAU3090240, 40, 140008, Singapore
TMSU3684791, 40, 140082, Singapore
KTAU8489171, 40, 140084, Singapore
MRLU8917281, 40, 140086, Singapore
TMSU6608291, 40, 140104, Port Klang
MRLU2877983, 40, 140106, Singapore
KTAU3855848, 40, 140108, Singapore
SELU6659059, 40, 140182, Singapore
PDRU6247249, 40, 140184, Singapore
PDRU8929401, 40, 140186, Singapore
KTAU5126315, 40, 140206, Colombo
KTAU1914453, 40, 140208, Singapore
TMSU8574673, 40, 140282, Colombo
TMSU2362208, 40, 140284, Port Klang
TMSU5755678, 40, 140286, Singapore
KTAU7559340, 40, 140302, Rotterdam
MRLU4951061, 40, 140304, Jeddah
PDRU6964445, 40, 140306, Jeddah
PDRU9354718, 40, 140308, Colombo
SELU5862328, 40, 140382, Colombo
SELU7829611, 40, 140384, Colombo
KTAU2037718, 40, 140386, Port Klang
MRLU3236578, 40, 140388, Port Klang
KTAU5091780, 40, 140402, Rotterdam
MRLU4249097, 40, 140404, Jeddah
PDRU9292004, 40, 140406, Jeddah
SELU3746041, 40, 140408, Colombo
MRLU4654361, 40, 140482, Colombo
PDRU1867930, 40, 140484, Colombo
MRLU5623180, 40, 140486, Port Klang
SELU6770334, 40, 140488, Port Klang
TMSU9055517, 40, 140504, Jeddah
SELU6111255, 40, 140506, Jeddah
MRLU3288988, 40, 140508, Colombo
MRLU5497708, 40, 140582, Colombo
MRLU2812940, 40, 140584, Colombo
PDRU4512770, 40, 140606, Jeddah
KTAU5934205, 40, 140608, Colombo
KTAU6416155, 40, 140682, Colombo
PDRU9807795, 40, 140684, Colombo
TMSU6165085, 40, 140686, Port Klang
PDRU8225357, 40, 140782, Colombo
MRLU8946510, 40, 140784, Colombo
KTAU5607671, 40, 140786, Port Klang
PDRU6859183, 40, 140884, Port Klang
SELU9715346, 20, 150002, Jeddah
PDRU7699048, 20, 150004, Port Klang
KTAU6481778, 20, 150102, Jeddah
PDRU9846030, 20, 150202, Jeddah
PDRU3689735, 20, 150204, Singapore
SELU8039078, 20, 150502, Rotterdam
TMSU9863198, 20, 150582, Colombo
PDRU3183557, 20, 150602, Rotterdam
SELU9920989, 20, 150604, Jeddah
KTAU6711715, 40, 180002, Rotterdam
PDRU3862218, 40, 180004, Rotterdam
PDRU6218214, 40, 180006, Jeddah
KTAU5310528, 40, 180008, Jeddah
PDRU2198315, 40, 180082, Jeddah
PDRU1051757, 40, 180084, Colombo
PDRU4953441, 40, 180086, Colombo
MRLU6644700, 40, 180088, Port Klang
MRLU6410831, 40, 180090, Port Klang
TMSU6704211, 40, 180102, Rotterdam
PDRU2278534, 40, 180104, Rotterdam
TMSU1977506, 40, 180106, Jeddah
KTAU1691010, 40, 180108, Jeddah
PDRU5812284, 40, 180182, Jeddah
TMSU9392740, 40, 180184, Colombo
TMSU3822910, 40, 180186, Colombo
KTAU5961453, 40, 180188, Port Klang
TMSU2331357, 40, 180202, Rotterdam
SELU5547434, 40, 180204, Rotterdam
TMSU6504830, 40, 180206, Jeddah
SELU2138896, 40, 180208, Jeddah
KTAU5399182, 40, 180282, Jeddah
PDRU1308439, 40, 180284, Colombo
SELU2357507, 40, 180286, Colombo
MRLU1373550, 40, 180288, Port Klang
KTAU2630847, 40, 180290, Port Klang
KTAU1124079, 40, 180302, Rotterdam
SELU4377272, 40, 180304, Rotterdam
SELU3563415, 40, 180306, Rotterdam
PDRU6230539, 40, 180308, Rotterdam
MRLU6239483, 40, 180382, Jeddah
PDRU2287475, 40, 180384, Jeddah
PDRU7538146, 40, 180386, Colombo
SELU8525594, 40, 180388, Colombo
KTAU8354371, 40, 180402, Rotterdam
PDRU5579927, 40, 180404, Rotterdam
MRLU4939873, 40, 180406, Rotterdam
TMSU9652636, 40, 180408, Rotterdam
PDRU7457070, 40, 180482, Colombo
KTAU6643267, 40, 180484, Jeddah
KTAU7619814, 40, 180486, Jeddah
PDRU7694811, 40, 180488, Colombo
KTAU6553456, 40, 180502, Rotterdam
KTAU9926086, 40, 180504, Rotterdam
PDRU7414253, 40, 180506, Rotterdam
PDRU9983829, 40, 180508, Rotterdam
KTAU3439603, 40, 180582, Jeddah
SELU2899339, 40, 180584, Jeddah
SELU7324255, 40, 180586, Colombo
SELU3041426, 40, 180588, Colombo
KTAU9161211, 40, 180590, Colombo
KTAU2015663, 40, 180602, Rotterdam
KTAU3509742, 40, 180604, Rotterdam
KTAU8618704, 40, 180606, Rotterdam
MRLU3721022, 40, 180608, Rotterdam
TMSU2017285, 40, 180682, Jeddah
TMSU9725917, 40, 180684, Jeddah
TMSU6696667, 40, 180686, Colombo
KTAU3103922, 40, 180688, Colombo
TMSU7584980, 40, 180782, Jeddah
MRLU2007221, 40, 180784, Jeddah
KTAU6975831, 40, 180786, Colombo
SELU9608538, 40, 180882, Jeddah
SELU2210162, 40, 180884, Jeddah
PDRU7654906, 40, 180886, Colombo
SELU6272080, 40, 180888, Colombo
KTAU9418423, 20, 210302, Colombo
MRLU6054900, 20, 210304, Colombo
MRLU1254850, 20, 210402, Colombo
MRLU8990111, 20, 210404, Colombo
PDRU7431585, 20, 210502, Colombo
PDRU6963691, 20, 210504, Colombo
TMSU2536737, 20, 210582, Singapore
KTAU2935002, 20, 210602, Colombo
MRLU3138191, 20, 210604, Colombo
KTAU9810286, 40, 220002, Rotterdam
KTAU3968464, 40, 220004, Rotterdam
MRLU7079420, 40, 220006, Colombo
MRLU2409811, 40, 220008, Colombo
TMSU1813755, 40, 220082, Colombo
MRLU4427033, 40, 220084, Port Klang
TMSU5896423, 40, 220086, Port Klang
TMSU6403178, 40, 220102, Rotterdam
SELU5509727, 40, 220104, Rotterdam
KTAU7301206, 40, 220106, Colombo
SELU1138891, 40, 220108, Colombo
MRLU9852734, 40, 220182, Colombo
KTAU2900747, 40, 220184, Port Klang
TMSU5760020, 40, 220186, Port Klang
SELU8752480, 40, 220188, Singapore
SELU5249907, 40, 220202, Rotterdam
KTAU7342545, 40, 220204, Rotterdam
KTAU1994063, 40, 220206, Colombo
PDRU9308380, 40, 220208, Colombo
MRLU4394201, 40, 220282, Colombo
MRLU9406497, 40, 220284, Port Klang
TMSU6973566, 40, 220286, Port Klang
PDRU3002237, 40, 220288, Singapore
PDRU7130133, 40, 220306, Port Klang
SELU9439166, 40, 220308, Port Klang
SELU3930932, 40, 220382, Port Klang
MRLU8805960, 40, 220384, Singapore
KTAU9542136, 40, 220386, Singapore
TMSU2396867, 40, 220388, Singapore
SELU6650508, 40, 220406, Port Klang
SELU9045408, 40, 220408, Port Klang
TMSU9024007, 40, 220482, Port Klang
KTAU5254553, 40, 220484, Singapore
KTAU8577375, 40, 220486, Singapore
KTAU1739788, 40, 220506, Port Klang
SELU4163440, 40, 220508, Port Klang
TMSU2057626, 40, 220584, Port Klang
MRLU4729120, 40, 220586, Singapore
PDRU1519771, 40, 220606, Port Klang
KTAU3862359, 40, 220608, Port Klang
SELU4542253, 40, 220682, Port Klang
KTAU7918097, 40, 220684, Singapore
TMSU6972430, 40, 220686, Singapore
KTAU6589741, 40, 220688, Singapore
MRLU5085188, 40, 220782, Port Klang
PDRU6217666, 40, 220784, Singapore
KTAU8353143, 40, 220786, Singapore
MRLU8987416, 40, 220882, Port Klang
TMSU7028404, 40, 220884, Singapore
MRLU2203435, 20, 230302, Colombo
PDRU2133063, 20, 230304, Colombo
KTAU3690990, 20, 230402, Colombo
TMSU5210615, 20, 230404, Colombo
PDRU1529070, 20, 230502, Colombo
KTAU7794870, 20, 230504, Colombo
TMSU1113031, 20, 230582, Port Klang
MRLU3711174, 20, 230602, Colombo
SELU3890830, 20, 230604, Colombo
SELU6767773, 40, 260002, Rotterdam
PDRU6324875, 40, 260004, Jeddah
TMSU6459670, 40, 260006, Jeddah
PDRU9874983, 40, 260008, Jeddah
MRLU7690043, 40, 260082, Colombo
TMSU9488517, 40, 260084, Singapore
MRLU6761040, 40, 260086, Rotterdam
PDRU8008984, 40, 260102, Rotterdam
MRLU5051932, 40, 260104, Jeddah
KTAU5046483, 40, 260106, Jeddah
TMSU2773370, 40, 260108, Jeddah
TMSU6682792, 40, 260182, Colombo
PDRU7255402, 40, 260184, Colombo
MRLU5504453, 40, 260186, Singapore
TMSU5411395, 40, 260202, Rotterdam
SELU6523463, 40, 260204, Jeddah
TMSU7268724, 40, 260206, Jeddah
SELU4833330, 40, 260208, Jeddah
PDRU3996310, 40, 260282, Colombo
TMSU7869345, 40, 260284, Colombo
SELU6878782, 40, 260286, Singapore
SELU7958270, 40, 260302, Rotterdam
SELU1281665, 40, 260304, Rotterdam
MRLU9100125, 40, 260306, Rotterdam
KTAU7142640, 40, 260308, Jeddah
MRLU7637408, 40, 260382, Jeddah
KTAU5286632, 40, 260384, Jeddah
TMSU1553555, 40, 260386, Colombo
SELU8847158, 40, 260388, Port Klang
TMSU1525949, 40, 260402, Rotterdam
PDRU8581893, 40, 260404, Rotterdam
SELU1770748, 40, 260406, Rotterdam
KTAU5503790, 40, 260408, Jeddah
TMSU3631111, 40, 260482, Jeddah
KTAU1476402, 40, 260484, Jeddah
PDRU2032561, 40, 260486, Colombo
TMSU2513773, 40, 260502, Rotterdam
KTAU7329440, 40, 260504, Rotterdam
MRLU1528478, 40, 260506, Rotterdam
PDRU5374212, 40, 260508, Jeddah
TMSU2236956, 40, 260582, Jeddah
KTAU1545843, 40, 260584, Jeddah
SELU6537528, 40, 260586, Colombo
KTAU2303654, 40, 260588, Port Klang
SELU5643762, 40, 260602, Rotterdam
KTAU8003340, 40, 260604, Rotterdam
TMSU5776829, 40, 260606, Rotterdam
PDRU3748627, 40, 260608, Jeddah
PDRU8151357, 40, 260682, Jeddah
TMSU4817029, 40, 260684, Jeddah
PDRU9547276, 40, 260686, Colombo
KTAU4042225, 40, 260688, Port Klang
KTAU3499921, 40, 260782, Jeddah
TMSU2193999, 40, 260784, Jeddah
PDRU4235927, 40, 260882, Jeddah
PDRU7553351, 40, 260884, Jeddah
SELU3881015, 40, 260886, Colombo
SELU7394308, 20, 290102, Rotterdam
PDRU8329963, 20, 290104, Rotterdam
PDRU2992557, 20, 290202, Rotterdam
SELU8899444, 20, 290204, Rotterdam
KTAU2990355, 20, 290384, Singapore
KTAU6265418, 20, 290402, Rotterdam
KTAU8163565, 20, 290404, Rotterdam
MRLU7589357, 40, 300002, Rotterdam
MRLU1099368, 40, 300004, Rotterdam
SELU3721254, 40, 300006, Rotterdam
TMSU1282108, 40, 300008, Rotterdam
PDRU1398936, 40, 300082, Jeddah
MRLU3333726, 40, 300084, Colombo
PDRU3918066, 40, 300086, Colombo
MRLU8925013, 40, 300106, Rotterdam
MRLU8091311, 40, 300108, Rotterdam
KTAU6773759, 40, 300182, Jeddah
KTAU7617616, 40, 300184, Colombo
SELU6075203, 40, 300206, Rotterdam
TMSU4713003, 40, 300208, Rotterdam
KTAU4546864, 40, 300282, Jeddah
SELU6184225, 40, 300284, Colombo
KTAU9792876, 40, 300286, Colombo
MRLU9412226, 40, 300302, Rotterdam
MRLU5690384, 40, 300304, Rotterdam
PDRU9786959, 40, 300306, Jeddah
KTAU5659227, 40, 300308, Colombo
TMSU8836222, 40, 300382, Port Klang
SELU5090760, 40, 300406, Jeddah
KTAU4868726, 40, 300408, Colombo
KTAU7854095, 40, 300482, Port Klang
PDRU4411965, 40, 300484, Port Klang
SELU6752623, 40, 300486, Singapore
KTAU5484263, 40, 300582, Port Klang
SELU7087929, 40, 300584, Port Klang
MRLU5844598, 40, 300586, Singapore
SELU1823215, 40, 300682, Port Klang
PDRU1870549, 40, 300684, Port Klang
TMSU6916231, 40, 300686, Singapore
PDRU6084096, 40, 300782, Port Klang
TMSU4133880, 40, 300882, Port Klang
MRLU1797749, 40, 300884, Port Klang
SELU3236198, 20, 310102, Rotterdam
PDRU1856788, 20, 310104, Rotterdam
SELU6187944, 20, 310202, Rotterdam
SELU3966581, 20, 310204, Rotterdam
KTAU3293782, 20, 310402, Rotterdam
SELU7891900, 20, 310404, Rotterdam
