; 300 frames for link.s, made up to resemble a busy day: 270 quotes, 21 trades and 9 heartbeats.
; Each frame is a kind, a length, its scrambled words and a checksum. Port 1 is the radio's status.

1 0 0 1  ; the radio locks on its third channel
0 1 3 0x0a87 0x44b5 0x541b 0x570f
0 1 3 0x0a86 0x5935 0x4998 0x8660
0 1 3 0x0a80 0x4297 0x523a 0x9af8
0 1 3 0x0a80 0x4294 0x523a 0x9ef8
0 1 3 0x0a81 0x5a14 0x4abb 0x2e7b
0 1 3 0x0a82 0x4dc2 0x5d68 0x3d0d
0 1 3 0x0a81 0x5a17 0x4aba 0x2a9b
0 2 3 0x0a85 0x4c4b 0x58a1 0x3a14  ; trade
0 1 3 0x0a81 0x5a17 0x4ab5 0x2bbb
0 1 3 0x0a81 0x5a14 0x4ab5 0x2fbb
0 1 3 0x0a87 0x44b3 0x541e 0x6e6f
0 1 3 0x0a84 0x41b2 0x511b 0x726a
0 1 3 0x0a81 0x5a19 0x4ab7 0x33fb
0 1 3 0x0a82 0x4dc7 0x5d64 0x318d
0 1 3 0x0a87 0x44b0 0x541f 0x6a8f
0 1 3 0x0a80 0x4295 0x523a 0x92f8
0 1 3 0x0a84 0x41b1 0x511c 0x86ca
0 1 3 0x0a81 0x5a17 0x4ab5 0x2bbb
0 1 3 0x0a86 0x5930 0x4999 0x7a40
0 1 3 0x0a86 0x5930 0x499e 0x7b20
0 1 3 0x0a82 0x4dc2 0x5d68 0x3d0d
0 1 3 0x0a82 0x4dc7 0x5d64 0x318d
0 0 0 0xffff  ; heartbeat
1 1
0 1 3 0x0a85 0x4c4a 0x5ce3 0xcdd4
0 1 3 0x0a83 0x4d90 0x5d39 0x0eee
0 1 3 0x0a87 0x44b1 0x541e 0x666f
0 1 3 0x0a84 0x41ae 0x511f 0x82ea
0 1 3 0x0a86 0x592e 0x499d 0x72c0
0 1 3 0x0a82 0x4dc6 0x5d64 0x2d8d
0 1 3 0x0a83 0x4d93 0x5d3e 0x0a4e
0 1 3 0x0a80 0x4290 0x5239 0xaed8
0 1 3 0x0a81 0x5a15 0x4abb 0x227b
0 2 3 0x0a84 0x41b0 0x588e 0x5909  ; trade
0 1 3 0x0a82 0x4dc7 0x5d6a 0x30cd
0 1 3 0x0a85 0x4c4d 0x5ce3 0xc9d4
0 1 3 0x0a86 0x5931 0x499c 0x76e0
0 0 0 0xffff  ; heartbeat
1 1
0 1 3 0x0a87 0x44b3 0x541e 0x6e6f
0 1 3 0x0a80 0x4290 0x523f 0xae98
0 1 3 0x0a83 0x4d91 0x5d3e 0x024e
0 1 3 0x0a83 0x4d8e 0x5d3f 0x062e
0 1 3 0x0a81 0x5a13 0x4abe 0x1b1b
0 1 3 0x0a84 0x41b1 0x511c 0x86ca
0 2 3 0x0a85 0x4c4b 0x5883 0x3dd4  ; trade
0 1 3 0x0a83 0x4d8f 0x5d22 0x99ce
0 1 3 0x0a86 0x592c 0x4983 0x2980
0 1 3 0x0a81 0x5a0e 0x4abc 0x16db
0 1 3 0x0a86 0x592a 0x4980 0x2160
0 1 3 0x0a86 0x5929 0x4987 0x1600
0 1 3 0x0a85 0x4c4a 0x5ce0 0xcdf4
0 2 3 0x0a81 0x5a0e 0x589d 0x52b9  ; trade
0 0 0 0xffff  ; heartbeat
1 1
0 2 3 0x0a86 0x592b 0x58a7 0x39fe  ; trade
0 2 3 0x0a81 0x5a0c 0x58ab 0x4c79  ; trade
0 1 3 0x0a81 0x5a0b 0x4aa1 0x793b
0 1 3 0x0a83 0x4d8a 0x5d20 0x960e
0 1 3 0x0a80 0x4290 0x523e 0xae78
0 0 0 0xffff  ; heartbeat
1 1
0 1 3 0x0a85 0x4c4b 0x5ce6 0xb134
0 1 3 0x0a87 0x44b1 0x541f 0x668f
0 1 3 0x0a82 0x4dc7 0x5d64 0x318d
0 1 3 0x0a83 0x4d89 0x5d27 0xa12e
0 1 3 0x0a86 0x592c 0x499d 0x2ac0
0 1 3 0x0a81 0x5a06 0x4aa7 0x75fb
0 1 3 0x0a86 0x5931 0x499e 0x7720
0 1 3 0x0a82 0x4dc8 0x5d66 0x254d
0 0 0 0xffff  ; heartbeat
1 1
0 1 3 0x0a82 0x4dcb 0x5d60 0x220d
0 1 3 0x0a83 0x4d86 0x5d24 0xa58e
0 1 3 0x0a85 0x4c49 0x5ce6 0xb934
0 1 3 0x0a84 0x41b1 0x511e 0x870a
0 1 3 0x0a82 0x4dcd 0x5d60 0x1a0d
0 1 3 0x0a82 0x4dc8 0x5d67 0x252d
0 1 3 0x0a83 0x4d88 0x5d27 0xad2e
0 1 3 0x0a86 0x5932 0x499b 0x8280
0 1 3 0x0a83 0x4d87 0x5d2a 0xb8ce
0 1 3 0x0a87 0x44b2 0x5419 0x52cf
0 2 3 0x0a80 0x4290 0x5883 0xda17  ; trade
0 1 3 0x0a85 0x4c44 0x5ce5 0xa594
0 1 3 0x0a85 0x4c49 0x5ce4 0xb974
0 1 3 0x0a83 0x4d85 0x5d28 0xb10e
0 1 3 0x0a80 0x4293 0x5238 0xaab8
0 1 3 0x0a83 0x4d86 0x5d27 0xa52e
0 1 3 0x0a82 0x4dc7 0x5d6a 0x30cd
0 1 3 0x0a84 0x41b3 0x5119 0x8e2a
0 1 3 0x0a85 0x4c4a 0x5ce3 0xcdd4
0 1 3 0x0a84 0x41b0 0x511e 0x8b0a
0 1 3 0x0a85 0x4c4d 0x5ce2 0xc9b4
0 1 3 0x0a82 0x4dc8 0x5d61 0x25ed
0 1 3 0x0a87 0x44b0 0x541e 0x6a6f
0 1 3 0x0a82 0x4dc8 0x5d67 0x252d
0 1 3 0x0a86 0x5935 0x4998 0x8660
0 1 3 0x0a82 0x4dc6 0x5d64 0x2d8d
0 1 3 0x0a87 0x44af 0x5402 0x3def
0 1 3 0x0a83 0x4d87 0x5d25 0xb96e
0 2 3 0x0a87 0x44b0 0x58af 0xdc90  ; trade
0 1 3 0x0a83 0x4d84 0x5d25 0xbd6e
0 1 3 0x0a83 0x4d89 0x5d26 0xa14e
0 2 3 0x0a85 0x4c48 0x588e 0x3834  ; trade
0 1 3 0x0a86 0x5930 0x4999 0x7a40
0 1 3 0x0a85 0x4c49 0x5ce4 0xb974
0 1 3 0x0a87 0x44b5 0x541b 0x570f
0 1 3 0x0a82 0x4dc6 0x5d67 0x2d2d
0 1 3 0x0a87 0x44b2 0x5418 0x52af
0 1 3 0x0a84 0x41ae 0x511f 0x82ea
0 2 3 0x0a83 0x4d8a 0x5899 0x42ee  ; trade
0 1 3 0x0a84 0x41b3 0x5118 0x8e4a
0 1 3 0x0a84 0x41b2 0x5118 0x724a
0 1 3 0x0a81 0x5a08 0x4aa1 0x7d3b
0 1 3 0x0a82 0x4dc4 0x5d6b 0x34ad
0 1 3 0x0a82 0x4dc3 0x5d69 0x40ed
0 1 3 0x0a83 0x4d8a 0x5d20 0x960e
0 1 3 0x0a80 0x428e 0x523c 0xa638
0 1 3 0x0a86 0x5931 0x499c 0x76e0
0 1 3 0x0a80 0x428e 0x523f 0xa698
0 1 3 0x0a85 0x4c46 0x5ce7 0xbd54
0 1 3 0x0a81 0x5a0b 0x4aa6 0x7a1b
0 1 3 0x0a81 0x5a08 0x4aa1 0x7d3b
0 1 3 0x0a84 0x41b1 0x511f 0x86ea
0 1 3 0x0a81 0x5a07 0x4aa5 0x69bb
0 1 3 0x0a83 0x4d8b 0x5d21 0xa9ee
0 2 3 0x0a87 0x44b0 0x589f 0xda90  ; trade
0 1 3 0x0a87 0x44ae 0x541c 0x622f
0 1 3 0x0a86 0x5933 0x4998 0x7e60
0 1 3 0x0a83 0x4d88 0x5d26 0xad4e
0 1 3 0x0a80 0x4293 0x523e 0xaa78
0 1 3 0x0a82 0x4dc0 0x5d6f 0x442d
0 0 0 0xffff  ; heartbeat
1 0 0 1  ; the lock was lost, and is found again
0 1 3 0x0a85 0x4c49 0x5ce6 0xb934
0 1 3 0x0a81 0x5a08 0x4aa6 0x7e1b
0 1 3 0x0a81 0x5a08 0x4aa6 0x7e1b
0 1 3 0x0a83 0x4d87 0x5d25 0xb96e
0 1 3 0x0a83 0x4d85 0x5d2b 0xb0ae
0 2 3 0x0a86 0x5933 0x58a2 0x599e  ; trade
0 1 3 0x0a83 0x4d87 0x5d24 0xb98e
0 1 3 0x0a82 0x4dc1 0x5d6c 0x488d
0 1 3 0x0a82 0x4dfe 0x5d6d 0x4c6d
0 1 3 0x0a86 0x592e 0x499d 0x72c0
0 1 3 0x0a87 0x44b1 0x541c 0x662f
0 1 3 0x0a87 0x44b2 0x5419 0x52cf
0 1 3 0x0a86 0x592e 0x499f 0x7300
0 1 3 0x0a87 0x44b4 0x541b 0x5b0f
0 1 3 0x0a82 0x4dc3 0x5d69 0x40ed
0 1 3 0x0a85 0x4c48 0x5ce1 0xb614
0 1 3 0x0a82 0x4dc2 0x5d69 0x3ced
0 2 3 0x0a84 0x41b1 0x5886 0x5609  ; trade
0 1 3 0x0a86 0x592f 0x499d 0x2ec0
0 1 3 0x0a80 0x4291 0x523c 0xa238
0 1 3 0x0a81 0x5a08 0x4aa6 0x7e1b
0 1 3 0x0a86 0x592f 0x499d 0x2ec0
0 0 0 0xffff  ; heartbeat
1 1
0 1 3 0x0a84 0x41ac 0x5103 0x196a
0 1 3 0x0a83 0x4d88 0x5d21 0xadee
0 1 3 0x0a84 0x41af 0x5102 0x1d8a
0 1 3 0x0a85 0x4c4a 0x5ce3 0xcdd4
0 1 3 0x0a82 0x4dc4 0x5d6a 0x34cd
0 2 3 0x0a86 0x592a 0x5895 0x43be  ; trade
0 1 3 0x0a83 0x4d8b 0x5d20 0xaa0e
0 1 3 0x0a87 0x44b5 0x541a 0x56ef
0 1 3 0x0a81 0x5a0b 0x4aa1 0x793b
0 1 3 0x0a85 0x4c49 0x5ce4 0xb974
0 1 3 0x0a85 0x4c44 0x5cea 0xa4b4
0 1 3 0x0a85 0x4c47 0x5cea 0xa0b4
0 1 3 0x0a81 0x5a0b 0x4aa6 0x7a1b
0 1 3 0x0a84 0x41ad 0x5102 0x158a
0 1 3 0x0a84 0x41aa 0x5101 0x112a
0 1 3 0x0a84 0x41a8 0x5101 0x292a
0 0 0 0xffff  ; heartbeat
1 1
0 1 3 0x0a81 0x5a0a 0x4aa3 0x857b
0 2 3 0x0a83 0x4d8c 0x58a8 0x4d0e  ; trade
0 1 3 0x0a81 0x5a09 0x4aa6 0x721b
0 1 3 0x0a87 0x44b6 0x5417 0x838f
0 2 3 0x0a85 0x4c47 0x58bd 0x2a94  ; trade
0 1 3 0x0a83 0x4d91 0x5d3c 0x028e
0 1 3 0x0a87 0x44b9 0x5414 0x872f
0 1 3 0x0a84 0x41ab 0x5100 0x2d4a
0 1 3 0x0a84 0x41a6 0x5107 0x21ea
0 1 3 0x0a80 0x4290 0x523f 0xae98
0 1 3 0x0a87 0x44bb 0x5416 0x8f6f
0 1 3 0x0a86 0x592c 0x4983 0x2980
0 1 3 0x0a87 0x44b8 0x5416 0x8b6f
0 1 3 0x0a82 0x4dc2 0x5d6b 0x3cad
0 1 3 0x0a85 0x4c42 0x5ceb 0xacd4
0 1 3 0x0a84 0x41a6 0x5104 0x21ca
0 1 3 0x0a82 0x4dc1 0x5d6f 0x482d
0 1 3 0x0a82 0x4dfe 0x5d6d 0x4c6d
0 1 3 0x0a86 0x592f 0x4982 0x2da0
0 1 3 0x0a87 0x44b9 0x5417 0x878f
0 1 3 0x0a83 0x4d8f 0x5d3c 0x9a8e
0 1 3 0x0a85 0x4c45 0x5ceb 0xa8d4
0 1 3 0x0a85 0x4c40 0x5cef 0x9454
0 1 3 0x0a84 0x41a5 0x510a 0x348a
0 1 3 0x0a86 0x5930 0x499e 0x7b20
0 1 3 0x0a81 0x5a0b 0x4aa1 0x793b
0 1 3 0x0a80 0x4293 0x5238 0xaab8
0 1 3 0x0a86 0x5932 0x499b 0x8280
0 1 3 0x0a82 0x4dfd 0x5d53 0xdfad
0 1 3 0x0a84 0x41a0 0x5109 0x482a
0 1 3 0x0a84 0x415f 0x51f2 0xe387
0 2 3 0x0a85 0x4c7f 0x588f 0x0c54  ; trade
0 1 3 0x0a85 0x4c7f 0x5ced 0x8094
0 1 3 0x0a87 0x44b9 0x5416 0x876f
0 1 3 0x0a85 0x4c40 0x5cee 0x9434
0 1 3 0x0a87 0x44b9 0x5414 0x872f
0 1 3 0x0a87 0x44b9 0x5417 0x878f
0 1 3 0x0a81 0x5a0c 0x4abd 0x8ebb
0 1 3 0x0a84 0x41a0 0x510e 0x490a
0 1 3 0x0a80 0x4292 0x5239 0x96d8
0 1 3 0x0a86 0x5932 0x499b 0x8280
0 1 3 0x0a80 0x4295 0x523b 0x9318
0 1 3 0x0a86 0x5935 0x499a 0x86a0
0 1 3 0x0a82 0x4dfe 0x5d6d 0x4c6d
0 1 3 0x0a85 0x4c45 0x5cea 0xa8b4
0 1 3 0x0a80 0x4295 0x523a 0x92f8
0 1 3 0x0a84 0x415f 0x51f2 0xe387
0 2 3 0x0a81 0x5a0b 0x58a0 0x3959  ; trade
0 1 3 0x0a82 0x4dc3 0x5d68 0x410d
0 1 3 0x0a85 0x4c43 0x5ce8 0x90f4
0 1 3 0x0a80 0x4296 0x5235 0xc758
0 1 3 0x0a80 0x429b 0x5231 0xcbd8
0 1 3 0x0a82 0x4dfe 0x5d6c 0x4c8d
0 1 3 0x0a87 0x44b8 0x5411 0x8bcf
0 1 3 0x0a87 0x44b9 0x5416 0x876f
0 1 3 0x0a87 0x44b9 0x5414 0x872f
0 1 3 0x0a84 0x415d 0x51f2 0xeb87
0 1 3 0x0a82 0x4dc0 0x5d69 0x44ed
0 1 3 0x0a82 0x4dc0 0x5d6e 0x444d
0 1 3 0x0a82 0x4dc5 0x5d6a 0x38cd
0 1 3 0x0a83 0x4d8f 0x5d22 0x99ce
0 1 3 0x0a83 0x4d91 0x5d3e 0x024e
0 1 3 0x0a87 0x44b4 0x541b 0x5b0f
0 1 3 0x0a83 0x4d92 0x5d3b 0xf6ae
0 1 3 0x0a87 0x44b9 0x5414 0x872f
0 1 3 0x0a87 0x44b4 0x541a 0x5aef
0 1 3 0x0a86 0x5937 0x4995 0x8fc0
0 1 3 0x0a83 0x4d93 0x5d3e 0x0a4e
0 2 3 0x0a86 0x5935 0x5884 0x65de  ; trade
0 1 3 0x0a83 0x4d91 0x5d3e 0x024e
0 1 3 0x0a87 0x44b6 0x5417 0x838f
0 1 3 0x0a80 0x429b 0x5236 0xcb78
0 1 3 0x0a84 0x415b 0x51f1 0xd327
0 1 3 0x0a84 0x4158 0x51f6 0xd807
0 1 3 0x0a83 0x4d8c 0x5d23 0x9dae
0 1 3 0x0a82 0x4dc4 0x5d6a 0x34cd
0 1 3 0x0a81 0x5a0d 0x4aa0 0x815b
0 1 3 0x0a85 0x4c44 0x5cea 0xa4b4
0 1 3 0x0a80 0x4299 0x5234 0xc338
0 1 3 0x0a81 0x5a08 0x4aa6 0x7e1b
0 1 3 0x0a82 0x4dc4 0x5d65 0x356d
0 1 3 0x0a86 0x5930 0x4999 0x7a40
0 1 3 0x0a86 0x5933 0x499e 0x7f20
0 1 3 0x0a87 0x44b7 0x5414 0x5f2f
0 1 3 0x0a85 0x4c43 0x5ce8 0x90f4
0 1 3 0x0a82 0x4dc6 0x5d65 0x2d6d
0 1 3 0x0a81 0x5a08 0x4aa1 0x7d3b
0 1 3 0x0a87 0x44b5 0x5418 0x56af
0 1 3 0x0a81 0x5a0a 0x4aa0 0x855b
0 0 0 0xffff  ; heartbeat
1 1
0 1 3 0x0a87 0x44b2 0x5419 0x52cf
0 1 3 0x0a81 0x5a0b 0x4aa1 0x793b
0 2 3 0x0a81 0x5a06 0x5899 0x3239  ; trade
0 1 3 0x0a81 0x5a0b 0x4aa1 0x793b
0 1 3 0x0a84 0x415a 0x51f3 0xef67
0 1 3 0x0a81 0x5a09 0x4aa6 0x721b
0 1 3 0x0a81 0x5a0b 0x4aa6 0x7a1b
0 1 3 0x0a86 0x5934 0x499a 0x8aa0
0 1 3 0x0a87 0x44b1 0x541f 0x668f
0 1 3 0x0a81 0x5a0b 0x4aa1 0x793b
0 1 3 0x0a81 0x5a0a 0x4aa3 0x857b
0 2 3 0x0a87 0x44b0 0x58a3 0xde10  ; trade
0 1 3 0x0a80 0x4299 0x5237 0xc398
0 1 3 0x0a84 0x415c 0x510d 0xd8a7
0 1 3 0x0a85 0x4c40 0x5cef 0x9454
0 1 3 0x0a87 0x44b1 0x541e 0x666f
0 1 3 0x0a80 0x429a 0x5233 0xb818
0 1 3 0x0a83 0x4d8e 0x5d3c 0x068e
0 1 3 0x0a82 0x4dc7 0x5d65 0x316d
0 1 3 0x0a80 0x429b 0x5231 0xcbd8
0 1 3 0x0a82 0x4dc4 0x5d6b 0x34ad
0 1 3 0x0a85 0x4c42 0x5ceb 0xacd4
0 1 3 0x0a85 0x4c43 0x5ce8 0x90f4
0 1 3 0x0a82 0x4dc6 0x5d67 0x2d2d
0 1 3 0x0a82 0x4dc5 0x5d6a 0x38cd
0 1 3 0x0a81 0x5a0b 0x4aa6 0x7a1b
0 1 3 0x0a81 0x5a0d 0x4aa0 0x815b
0 1 3 0x0a83 0x4d8e 0x5d3c 0x068e
0 1 3 0x0a86 0x5937 0x4995 0x8fc0
0 1 3 0x0a84 0x415b 0x51f0 0xd347
0 1 3 0x0a83 0x4d93 0x5d3e 0x0a4e
0 1 3 0x0a82 0x4dc4 0x5d6a 0x34cd
0 1 3 0x0a86 0x5932 0x4998 0x8260
0 1 3 0x0a80 0x429d 0x5233 0xb418
0 1 3 0x0a83 0x4d91 0x5d3e 0x024e
0 1 3 0x0a84 0x4158 0x51f1 0xd727
0 1 3 0x0a80 0x429e 0x524d 0x6857
0 1 3 0x0a85 0x4c45 0x5ceb 0xa8d4
0 1 3 0x0a86 0x5937 0x4994 0x8fe0
0 1 3 0x0a82 0x4dc2 0x5d6b 0x3cad
0 1 3 0x0a84 0x415b 0x51f6 0xd407
0 1 3 0x0a82 0x4dc0 0x5d69 0x44ed
