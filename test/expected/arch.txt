Settled by tick 45, with 35 of 112 messages lost.
Survey 1 from anchor A found 6 panels, 4 wide and 2 high.

   0   1   2   3
0  A^  B>  Cv  D<
1  E<  .   .   F>

+----------+----------+----------+----------+
|a b c d e |f g h i j |k l m n o |p q r s t |
|01. . //. |. //. . //|\\. . \\. |. \\. . 01|
|02. //. . |//. . //. |. \\. . \\|. . \\. 02|
|03//. . //|. . //. . |. . \\. . |\\. . \\03|
|04. . //. |. //. . //|\\. . \\. |. \\. . 04|
+----------+----------+----------+----------+
|05. . \\. |          |          |. //. . 05|
|06\\. . \\|          |          |//. . //06|
|07. \\. . |          |          |. . //. 07|
|08. . \\. |          |          |. //. . 08|
|a b c d e |          |          |p q r s t |
+----------+----------+----------+----------+

No contradictions or overlaps.

Settled by tick 103, with 99 of 287 messages lost.
Survey 4 from anchor A found 7 panels, 5 wide and 2 high.

   0       1       2       3       4
0  A^      F>      Cv      spare>  .
1  E<      .       .       B>      Dv

+----------+----------+----------+----------+----------+
|a b c d e |f g h i j |k l m n o |p q r s t |          |
|01. //. . |//. . //. |. //. \\. |. \\. . \\|          |
|02//. . //|. . //. . |//. . . \\|. . \\. . |          |
|03. . //. |. //. . //|. . /\. . |\\. . \\. |          |
|04. //. . |//. . //. |. //. \\. |. \\. . \\|          |
+----------+----------+----------+----------+----------+
|05. \\. . |          |          |. //. . //|. . //. 05|
|06. . \\. |          |          |//. . //. |. //. . 06|
|07\\. . \\|          |          |. . //. . |//. . //07|
|08. \\. . |          |          |. //. . //|. . //. 08|
|a b c d e |          |          |p q r s t |u v w x y |
+----------+----------+----------+----------+----------+

No contradictions or overlaps.
