Settled by tick 16, with 0 of 166 messages lost.
Survey 1 from anchor A found 12 panels, 4 wide and 3 high.

   0      1      2      3
0  A^     B>     Cv     D^
1  E<     F^     G^+J<  H>
2  I^     .      K<     Lv

+----------+----------+----------+----------+
|a b c d e |f g h i j |k l m n o |p q r s t |
|01. //. . |//. . //. |. \\. . \\|. . \\. 01|
|02//. . //|. . //. . |. . \\. . |\\. . \\02|
|03. . //. |. //. . //|\\. . \\. |. \\. . 03|
|04. //. . |//. . //. |. \\. . \\|. . \\. 04|
+----------+----------+----------+----------+
|05//. . //|. . //. . |!!!!!!!!!!|\\. . \\05|
|06. . //. |. //. . //|!!!!!!!!!!|. \\. . 06|
|07. <<. . |<<. . <<. |!!!!!!!!!!|. . >>. 07|
|08. . \\. |. \\. . \\|!!!!!!!!!!|. //. . 08|
|09\\. . \\|. . \\. . |!!!!!!!!!!|//. . //09|
+----------+----------+----------+----------+
|10. \\. . |          |. //. . //|. . //. 10|
|11. . \\. |          |//. . //. |. //. . 11|
|12\\. . \\|          |. . //. . |//. . //12|
|13. \\. . |          |. //. . //|. . //. 13|
|a b c d e |          |k l m n o |p q r s t |
+----------+----------+----------+----------+

Contradiction: F.bottom-G.left puts G> at (1,2), but the survey has G^ at (2,1).
  Loop: F G C B
Contradiction: I.right-J.left puts J^ at (1,2), but the survey has J< at (2,1).
  Loop: I J F B A E
Contradiction: J.right-K.top puts Kv at (2,0), but the survey has K< at (2,2).
  Loop: J K G C B F
Cables to check first: B.top-C.right, E.left-I.top, F.right-J.top, F.bottom-G.left, I.right-J.left, J.right-K.top
Overlap at (2,1): G J
