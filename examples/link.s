; A radio link that carries prices. Each frame is a kind, a length, its words and a checksum.
;
; Port 0 reads a word from the radio, port 1 reads the radio's status, and port 2 tunes it.
; Port 3 writes to the trading host, and port 4 to the operator's log.
;
; With 16 slots of 16 bytes, the rarely used routines in the middle push `checksum` onto the slots
; of `descramble`, and the two evict each other for every word of every frame.

table handlers on_heartbeat on_quote on_trade

routine main
  call tune
next:
  call handle_frame
  jump next

; The critical path. The frame's words are left in memory from address 0.
routine handle_frame
  in r1, 0            ; kind
  in r2, 0            ; length
  set r3, 0           ; words read
  set r4, 0xffff      ; checksum
  set r5, 0x4a80      ; scrambler
  jz r2, complete
word:
  in r0, 0
  call descramble
  call checksum
  store r0, r3, 0
  addi r3, 1
  subi r2, 1
  jnz r2, word
complete:
  in r0, 0
  xor r0, r4
  jnz r0, damaged
  dispatch r1, handlers
  ret
damaged:
  set r0, 1
  out r0, 4
  ret

routine descramble
  mov r6, r5
  shl r6, 7
  xor r5, r6
  mov r6, r5
  shr r6, 9
  xor r5, r6
  xor r0, r5
  ret

routine on_heartbeat
  in r0, 1
  jnz r0, locked
  call tune
locked:
  ret

routine on_quote
  set r6, 0
  load r0, r6, 0      ; symbol
  out r0, 3
  load r0, r6, 1      ; bid
  out r0, 3
  load r0, r6, 2      ; ask
  out r0, 3
  ret

routine on_trade
  set r6, 0
  load r0, r6, 0      ; symbol
  out r0, 3
  load r0, r6, 1      ; price
  out r0, 3
  load r7, r6, 2      ; size
  load r8, r0, 256    ; the symbol's volume so far
  add r8, r7
  store r8, r0, 256
  out r8, 3
  ret

; Steps through the channels until the radio locks.
routine tune
  set r9, 0
search:
  out r9, 2
  in r0, 1
  jnz r0, found
  addi r9, 1
  set r0, 31
  and r9, r0
  jump search
found:
  out r9, 4
  ret

; Only called from a debugger.
routine self_test
  set r6, 0
  set r7, 0x5555
  store r7, r6, 0
  load r8, r6, 0
  xor r8, r7
  jnz r8, broken
  set r7, 0xaaaa
  store r7, r6, 0
  load r8, r6, 0
  xor r8, r7
  jnz r8, broken
  set r0, 0
  out r0, 4
  ret
broken:
  set r0, 2
  out r0, 4
  out r7, 4
  out r8, 4
  set r0, 0
  out r0, 2
  halt

routine checksum
  xor r4, r0
  mov r6, r4
  shr r6, 11
  shl r4, 5
  or r4, r6
  addi r4, 0x1021
  ret
