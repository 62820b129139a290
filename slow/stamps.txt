chart 1 is 87b784042ad7b554
chart 2 is e00401f76deb67e4
chart 3 is e5917b230202a774
chart 4 is c91b5de94e2011e6
chart 5 is 643f68021ac64c54
chart 6 is a9ffdea43cbce168
chart 7 is f813bc19a473daf5
chart 8 is 014f23703981367e
chart 9 is 7831d4b2caf49908
chart 10 is 0a91c3c6f76a61d0
chart 11 is b172112476e42b2d
chart 12 is 122813366559a55e
chart 13 is c2fe595df678886a
chart 14 is 0024c85dc7daaa51
chart 15 is 9ca37101da9da820
chart 16 is 13d75686a63b78a2
chart 17 is ec0f59aaa0bead59
chart 18 is 8300abf715816e29
chart 19 is c1cc1cb451a76780
chart 20 is 257c9441c0344a03
chart 21 is 9169199ac378c792
chart 22 is fdcd1c20d5473669
chart 23 is 5c32c70d399b6be1
chart 24 is 47402bc698b9c707
chart 25 is 1eaf507fec1ce2ac
chart 26 is 4a794a695cac0330
chart 27 is 944207abd7fd58d7
chart 28 is 3ddd130bbedef039
chart 29 is 0a53bc7027d32a05
chart 30 is 8325419441f01f7b
chart 31 is b397547bef530c78
chart 32 is 7a9348c42afce5fb
chart 33 is 0f9e00d55d4ae733
chart 34 is b024edd165547e5e
chart 35 is 14b586e980b532a6
chart 36 is 295c43c96f268ee8
chart 37 is f6b2e9e77d90ecfc
chart 38 is f4ec496204620be8
chart 39 is 7246a8a7b21d6535
chart 40 is 2549218c844ae8d6
chart 41 is a15ea48d2668f761
chart 42 is 50d570ba5737190c
chart 43 is d5bd85adc19ca7f3
chart 44 is 174bbb9e0a95b999
chart 45 is 49a7ee5a38bfee49
chart 46 is 8a5f475e4eeb523a
chart 47 is e6570d0ce45fcdfe
chart 48 is 3329303c554fc6a9
chart 49 is ebd816ee307b6853
chart 50 is c877c73597388575
chart 51 is 1b404132873734b7
chart 52 is 9b61b806ff96644e
chart 53 is 028cd8dc77d83f9a
chart 54 is 2686f1c81c5116a8
chart 55 is d2214a2feab04ccf
chart 56 is a46db055ef4a317d
chart 57 is 742e255aa449f753
chart 58 is a1821fa3e1127f60
chart 59 is 74b3b8599369c454
chart 60 is 27ecee593a4ad576
chart 61 is fec80770b91c1c4a
chart 62 is 26696c8728f5726d
chart 63 is 10df9b538be59fc3
chart 64 is 4c0d2cf0b0a60e03
chart 65 is 87779e81bcdcdcd5
chart 66 is 03c9d4fb4ee74ebb
chart 67 is d1248afc329ada0b
chart 68 is ddf0aef35899f96e
chart 69 is 7c6ba14421f09032
chart 70 is 591a5df1c86f1207
chart 71 is bf58d2931cfb71e3
chart 72 is 2366d6b29b9bf995
chart 73 is 5a3387eebb0c8435
chart 74 is 5da576cdbf25afa3
chart 75 is f837da5ad44e3887
chart 76 is d2f0c351635e4d9c
chart 77 is f32c2ac628129ad3
chart 78 is 38a78a318edacfdf
chart 79 is 21c07b3357ebe7ad
chart 80 is 106a61215f769137
chart 81 is 835a2ce20f4b2000
chart 82 is 465bc704a40fb98e
chart 83 is abdaf4079c709203
chart 84 is 9b6900013cd53ad7
chart 85 is 90a7aca64eef07b8
chart 86 is 013db4b6a4a71cb1
chart 87 is 55d0e805770155cd
chart 88 is 8f4e4bd1338eabb6
chart 89 is 1fb6f9ad0b174a15
chart 90 is 2b855378fa9f0cfb
chart 91 is 254e8cd1bd8eeddd
chart 92 is 17278a84dedc1531
chart 93 is eb5a39c29244548a
chart 94 is 02eb47afd2429a18
chart 95 is 6a9d3c3c95af8e5f
chart 96 is 78a217db81649ecf
chart 97 is 59f3171e5fbbe922
chart 98 is 1c64cc0e353135db
chart 99 is 299780b8c62e6521
chart 100 is bf4e17b1e708a296
chart 101 is d89eefbe28cb67ed
chart 102 is e777f5f4b9f6ef4b
chart 103 is 965af4f4f1368602
chart 104 is 738f6db9bd10d8ac
chart 105 is 064d04131a4eb544
chart 106 is d32672b24f782569
chart 107 is e373f6dc88b14001
chart 108 is d38766332c206ab6
chart 109 is dab7904e4d887e46
chart 110 is 96f9bb6a17ed49b8
chart 111 is afd8bfcb20c05bc7
chart 112 is e369e0165ce269a2
chart 113 is 605061868e1922b4
chart 114 is 3c52210f2ad036e6
chart 115 is 8cf5f497e7d9883c
chart 116 is e63c217282436020
chart 117 is 549d38d42323dead
chart 118 is 8b1590c7a7cd21c2
chart 119 is 9e582338c6815929
chart 120 is 75626f665246a92a
chart 121 is 5e461e76856b03fc
chart 122 is 400876a0d416c4c9
chart 123 is 8c9fed72dc6e0fd9
chart 124 is 198a5da86bdc5488
chart 125 is d1c521f0b3854d60
chart 126 is 94922a7a2e5f06c4
chart 127 is 0bc18f0589329407
chart 128 is d289c01ee92692ca
chart 129 is fe0ad01feee11796
chart 130 is 462b12e06d0ca69e
chart 131 is 85fa897bc30e966c
chart 132 is dbef852890c9e7e2
chart 133 is 27953a649f50866b
chart 134 is 1f0e0a343e70275a
chart 135 is e3af9ab31528fb69
chart 136 is 9024f618cbf84c74
chart 137 is 5341a7e36c23a841
chart 138 is de60d79ba9179f10
chart 139 is 7fed8a95c78618a4
chart 140 is 39a070bf8dc23e26
chart 141 is ce83797b80b6c4ce
chart 142 is 83e2b66f4dd7f952
chart 143 is f7c4f579f5b3cfa4
chart 144 is c09ff7f58beb6a34
chart 145 is 33404bcd9af4d34f
chart 146 is 46810567348314e4
chart 147 is 661ec0021c64975f
chart 148 is a44c4ab8fe4aed1c
chart 149 is efe96072ee8dda9e
chart 150 is 1b2223eb9592375f
chart 151 is d5841cb4cefe668c
chart 152 is f208b2d7edd729a6
chart 153 is b20ff09085fb6265
chart 154 is 11a812396e4ecd79
chart 155 is a7bcb5aad48ada94
chart 156 is 43baa48d12c57a53
chart 157 is 29f56ccf16e5dabc
chart 158 is 01a79d15d87e15f8
chart 159 is 7680a626cc2515fd
chart 160 is dfd81efdb62afdb2
chart 161 is 91e1d6ca376eb9ad
chart 162 is 668571fbca8cc50f
chart 163 is a5989238f09d786d
chart 164 is 960d4cc1516a55c3
chart 165 is c934a8b46cb2acf1
chart 166 is 70b0415f2fe541f8
chart 167 is 849fad710e0cca2b
chart 168 is f5ab3fc4b5096cde
chart 169 is b67792d35745d7cc
chart 170 is 2a2c526f17f0b539
chart 171 is 5c79d3f268889b30
chart 172 is 8e4a4ab15d96c771
chart 173 is 9b3ff4a76a48a50b
chart 174 is 4f29f45c735ba938
chart 175 is 5becfca9806c9071
chart 176 is 2719ca1a17303734
chart 177 is ce32e5ae642b9ef3
chart 178 is e5a045c45da5984d
chart 179 is 81bb5acb6d2e81ac
chart 180 is d1831d2fadba6079
chart 181 is d7b27e5aa8a805fe
chart 182 is dfa8f3e402d52788
chart 183 is 7f24730f6fb036f5
chart 184 is 6d28b577244dc82e
chart 185 is f3d639cc236c4a45
chart 186 is 3f40ac5a904a8ac2
chart 187 is 4c54b3100066e4b2
chart 188 is 23fa2915d9a4bc95
chart 189 is 021593f33af20355
chart 190 is b6d774f1922cfba1
chart 191 is 59451d664a8beea7
chart 192 is f7d10c713bead6fe
chart 193 is 328096246ba3cea6
chart 194 is 28892eaddcba3291
chart 195 is b93730c821b2209b
chart 196 is e1a5bbae2a4a1d3d
chart 197 is c760874c66794645
chart 198 is 39eaeac828d8f6ca
chart 199 is f6c25a3e2c09a4ad
chart 200 is b771129849ac3c30
chart 201 is 9f43d6b7df8be25b
chart 202 is 65637c8d4d5696c2
chart 203 is e1b1fa597b8b499c
chart 204 is d014ff21b128b8a0
chart 205 is a618bb4369e4c0db
chart 206 is dfceb58d741dd666
chart 207 is 3db9420a301b07d1
chart 208 is a1439e72576646ce
chart 209 is f889abb9d954cb27
chart 210 is 1dad8d1c4cfa4651
chart 211 is 6bff87cb137af756
chart 212 is deda4a798d529efb
chart 213 is 5df9a8c689f0cd6d
chart 214 is 3d3d5380b5be107d
chart 215 is 54f289145355ef51
chart 216 is 4e3ca9ee95ae9465
chart 217 is 0b00380068d3bc7c
chart 218 is 75a96706ee95f75a
chart 219 is 56a957fe4fb0262a
chart 220 is 286a5f33188b3310
chart 221 is 6f286731d9ee60ac
chart 222 is 7901d7f846ca1de5
chart 223 is 476fb52c245be94c
chart 224 is 1ec778084dc00271
chart 225 is 107c36c28a9c0c81
chart 226 is d35acac240af890f
chart 227 is 025574154587c19e
chart 228 is 2bcaab414c6a22a0
chart 229 is 41b4e0f20d1b10c4
chart 230 is d2d7491bfb142458
chart 231 is d7e21463e94d20e8
chart 232 is 01f92b1273bdb585
chart 233 is 0a898a0d09ff7826
chart 234 is e402de8c6c48cb9c
chart 235 is b14f03e3a5a6bc99
chart 236 is 8ea86b84d7dbb03d
chart 237 is 8d16cd3100f2b905
chart 238 is 534f520ee0648e6b
chart 239 is 78a34fdbe3c6d234
chart 240 is 2c93a7c44541947b
chart 241 is 8789f2b3f5af567d
chart 242 is 9983145966d8162e
chart 243 is 0dbcdcdc6c09faeb
chart 244 is bd5d00dfd882b251
chart 245 is 4b3a7177c3c0bbc4
chart 246 is 9d347dd10fbce18c
chart 247 is e861ffe1af7e5e03
chart 248 is 471cca0b68f1764f
chart 249 is 4fc22a766884c578
chart 250 is c0ad0b26a68f9d6d
chart 251 is d5431ce09ac45fde
chart 252 is 989968c9cc9a0cfb
chart 253 is 5f71bde8e96d31dc
chart 254 is 26865a923d69ed70
chart 255 is db1080d9cac7c0ac
chart 256 is 78a50404927b535d
chart 257 is dab270fbc4a7654c
chart 258 is 427c34986a5a0758
chart 259 is af5a9d4dfda39266
chart 260 is ed6bc39c785d9bc2
chart 261 is 9e3a469ff0419a0a
chart 262 is 479b2b46a29662aa
chart 263 is e0c6312fbae8acb0
chart 264 is 568aa69d232c10a7
chart 265 is e0daa17f71b659af
chart 266 is 395c4d34ab86bf45
chart 267 is 6c98a699f01ed9b0
chart 268 is 37bb14c887d0afc1
chart 269 is 626d905d06fd1bd8
chart 270 is efa55f0b865178c9
chart 271 is a808a065d193d123
chart 272 is daa61bb4ecdc6810
chart 273 is 1672224556b92b19
chart 274 is 6a1a534ace55efc8
chart 275 is 38241e6fabeb55ce
chart 276 is 1d67158978209ec5
chart 277 is 6d5125119569c6b9
chart 278 is ce08709d65344b97
chart 279 is 9505ae86befaede8
chart 280 is 96e659b5bac8c0be
chart 281 is 471d3accf98ec8cd
chart 282 is c9644caa2393a2a1
chart 283 is 0fe91dbdee3e4eeb
chart 284 is 11616c1f6ab65874
chart 285 is 7ec5dc91bcb16204
chart 286 is 7c885f4fd2bc80c6
chart 287 is 2fc3a7ad6b87149d
chart 288 is 082471137b44ac6f
chart 289 is eb84d85de95f64cc
chart 290 is 84487e059efbed4b
chart 291 is 6a5077278464d83c
chart 292 is 607048e02a1025a6
chart 293 is ac1bf561f15d96ba
chart 294 is 659d67443658e776
chart 295 is 721969c2ef4234fa
chart 296 is 84bca2e380b5df95
chart 297 is 818be086f9806ca8
chart 298 is 7d8fc01bc06039cc
chart 299 is bfa1a04e1ba8a501
chart 300 is d6d56808920cb2e2
