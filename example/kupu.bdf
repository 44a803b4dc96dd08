STARTFONT 2.1
COMMENT Kupu, a small face that was drawn as this project's example.
FONT -Example-Kupu-Medium-R-Normal--13-130-72-72-P-57-ISO10646-1
SIZE 13 72 72
FONTBOUNDINGBOX 14 13 -5 -3
STARTPROPERTIES 11
FOUNDRY "Example"
FAMILY_NAME "Kupu"
WEIGHT_NAME "Medium"
SLANT "R"
PIXEL_SIZE 13
SPACING "P"
AVERAGE_WIDTH 57
CHARSET_REGISTRY "ISO10646"
CHARSET_ENCODING "1"
FONT_ASCENT 10
FONT_DESCENT 3
ENDPROPERTIES
CHARS 69
STARTCHAR space
ENCODING 32
SWIDTH 231 0
DWIDTH 3 0
BBX 0 0 0 0
BITMAP
ENDCHAR
STARTCHAR exclam
ENCODING 33
SWIDTH 154 0
DWIDTH 2 0
BBX 1 8 0 0
BITMAP
80
80
80
80
80
80
00
80
ENDCHAR
STARTCHAR comma
ENCODING 44
SWIDTH 231 0
DWIDTH 3 0
BBX 2 3 0 -1
BITMAP
40
40
80
ENDCHAR
STARTCHAR hyphen
ENCODING 45
SWIDTH 308 0
DWIDTH 4 0
BBX 3 1 0 3
BITMAP
E0
ENDCHAR
STARTCHAR period
ENCODING 46
SWIDTH 154 0
DWIDTH 2 0
BBX 1 1 0 0
BITMAP
80
ENDCHAR
STARTCHAR question
ENCODING 63
SWIDTH 385 0
DWIDTH 5 0
BBX 4 8 0 0
BITMAP
60
90
10
20
40
40
00
40
ENDCHAR
STARTCHAR A
ENCODING 65
SWIDTH 615 0
DWIDTH 8 0
BBX 7 8 0 0
BITMAP
10
28
28
44
44
7C
82
82
ENDCHAR
STARTCHAR B
ENCODING 66
SWIDTH 462 0
DWIDTH 6 0
BBX 5 8 0 0
BITMAP
F0
88
88
F0
88
88
88
F0
ENDCHAR
STARTCHAR C
ENCODING 67
SWIDTH 538 0
DWIDTH 7 0
BBX 6 8 0 0
BITMAP
78
84
80
80
80
80
84
78
ENDCHAR
STARTCHAR D
ENCODING 68
SWIDTH 538 0
DWIDTH 7 0
BBX 6 8 0 0
BITMAP
F0
88
84
84
84
84
88
F0
ENDCHAR
STARTCHAR E
ENCODING 69
SWIDTH 462 0
DWIDTH 6 0
BBX 5 8 0 0
BITMAP
F8
80
80
F0
80
80
80
F8
ENDCHAR
STARTCHAR F
ENCODING 70
SWIDTH 462 0
DWIDTH 6 0
BBX 5 8 0 0
BITMAP
F8
80
80
F0
80
80
80
80
ENDCHAR
STARTCHAR G
ENCODING 71
SWIDTH 538 0
DWIDTH 7 0
BBX 6 8 0 0
BITMAP
78
84
80
80
9C
84
84
78
ENDCHAR
STARTCHAR H
ENCODING 72
SWIDTH 538 0
DWIDTH 7 0
BBX 6 8 0 0
BITMAP
84
84
84
FC
84
84
84
84
ENDCHAR
STARTCHAR I
ENCODING 73
SWIDTH 308 0
DWIDTH 4 0
BBX 3 8 0 0
BITMAP
E0
40
40
40
40
40
40
E0
ENDCHAR
STARTCHAR J
ENCODING 74
SWIDTH 385 0
DWIDTH 5 0
BBX 4 8 0 0
BITMAP
10
10
10
10
10
10
90
60
ENDCHAR
STARTCHAR K
ENCODING 75
SWIDTH 462 0
DWIDTH 6 0
BBX 5 8 0 0
BITMAP
88
90
A0
C0
C0
A0
90
88
ENDCHAR
STARTCHAR L
ENCODING 76
SWIDTH 462 0
DWIDTH 6 0
BBX 5 8 0 0
BITMAP
80
80
80
80
80
80
80
F8
ENDCHAR
STARTCHAR M
ENCODING 77
SWIDTH 615 0
DWIDTH 8 0
BBX 7 8 0 0
BITMAP
82
C6
C6
AA
AA
92
92
82
ENDCHAR
STARTCHAR N
ENCODING 78
SWIDTH 538 0
DWIDTH 7 0
BBX 6 8 0 0
BITMAP
84
C4
A4
A4
94
94
8C
84
ENDCHAR
STARTCHAR O
ENCODING 79
SWIDTH 538 0
DWIDTH 7 0
BBX 6 8 0 0
BITMAP
78
84
84
84
84
84
84
78
ENDCHAR
STARTCHAR P
ENCODING 80
SWIDTH 462 0
DWIDTH 6 0
BBX 5 8 0 0
BITMAP
F0
88
88
88
F0
80
80
80
ENDCHAR
STARTCHAR Q
ENCODING 81
SWIDTH 538 0
DWIDTH 7 0
BBX 6 9 0 -1
BITMAP
78
84
84
84
84
84
94
78
04
ENDCHAR
STARTCHAR R
ENCODING 82
SWIDTH 462 0
DWIDTH 6 0
BBX 5 8 0 0
BITMAP
F0
88
88
88
F0
90
88
88
ENDCHAR
STARTCHAR S
ENCODING 83
SWIDTH 462 0
DWIDTH 6 0
BBX 5 8 0 0
BITMAP
70
88
80
60
10
08
88
70
ENDCHAR
STARTCHAR T
ENCODING 84
SWIDTH 462 0
DWIDTH 6 0
BBX 5 8 0 0
BITMAP
F8
20
20
20
20
20
20
20
ENDCHAR
STARTCHAR U
ENCODING 85
SWIDTH 538 0
DWIDTH 7 0
BBX 6 8 0 0
BITMAP
84
84
84
84
84
84
84
78
ENDCHAR
STARTCHAR V
ENCODING 86
SWIDTH 615 0
DWIDTH 8 0
BBX 7 8 0 0
BITMAP
82
82
44
44
28
28
10
10
ENDCHAR
STARTCHAR W
ENCODING 87
SWIDTH 769 0
DWIDTH 10 0
BBX 9 8 0 0
BITMAP
8880
8880
8880
5500
5500
5500
2200
2200
ENDCHAR
STARTCHAR X
ENCODING 88
SWIDTH 538 0
DWIDTH 7 0
BBX 6 8 0 0
BITMAP
84
84
48
30
30
48
84
84
ENDCHAR
STARTCHAR Y
ENCODING 89
SWIDTH 462 0
DWIDTH 6 0
BBX 5 8 0 0
BITMAP
88
88
50
50
20
20
20
20
ENDCHAR
STARTCHAR Z
ENCODING 90
SWIDTH 462 0
DWIDTH 6 0
BBX 5 8 0 0
BITMAP
F8
08
10
20
20
40
80
F8
ENDCHAR
STARTCHAR a
ENCODING 97
SWIDTH 462 0
DWIDTH 6 0
BBX 5 6 0 0
BITMAP
70
08
78
88
88
78
ENDCHAR
STARTCHAR b
ENCODING 98
SWIDTH 462 0
DWIDTH 6 0
BBX 5 8 0 0
BITMAP
80
80
F0
88
88
88
88
F0
ENDCHAR
STARTCHAR c
ENCODING 99
SWIDTH 385 0
DWIDTH 5 0
BBX 4 6 0 0
BITMAP
70
80
80
80
80
70
ENDCHAR
STARTCHAR d
ENCODING 100
SWIDTH 462 0
DWIDTH 6 0
BBX 5 8 0 0
BITMAP
08
08
78
88
88
88
88
78
ENDCHAR
STARTCHAR e
ENCODING 101
SWIDTH 462 0
DWIDTH 6 0
BBX 5 6 0 0
BITMAP
70
88
F8
80
88
70
ENDCHAR
STARTCHAR f
ENCODING 102
SWIDTH 385 0
DWIDTH 5 0
BBX 4 8 0 0
BITMAP
30
40
F0
40
40
40
40
40
ENDCHAR
STARTCHAR g
ENCODING 103
SWIDTH 462 0
DWIDTH 6 0
BBX 5 9 0 -3
BITMAP
78
88
88
88
88
78
08
08
70
ENDCHAR
STARTCHAR h
ENCODING 104
SWIDTH 462 0
DWIDTH 6 0
BBX 5 8 0 0
BITMAP
80
80
B0
C8
88
88
88
88
ENDCHAR
STARTCHAR i
ENCODING 105
SWIDTH 154 0
DWIDTH 2 0
BBX 1 8 0 0
BITMAP
80
00
80
80
80
80
80
80
ENDCHAR
STARTCHAR j
ENCODING 106
SWIDTH 231 0
DWIDTH 3 0
BBX 2 11 0 -3
BITMAP
40
00
40
40
40
40
40
40
40
40
80
ENDCHAR
STARTCHAR k
ENCODING 107
SWIDTH 385 0
DWIDTH 5 0
BBX 4 8 0 0
BITMAP
80
80
90
A0
C0
C0
A0
90
ENDCHAR
STARTCHAR l
ENCODING 108
SWIDTH 154 0
DWIDTH 2 0
BBX 1 8 0 0
BITMAP
80
80
80
80
80
80
80
80
ENDCHAR
STARTCHAR m
ENCODING 109
SWIDTH 615 0
DWIDTH 8 0
BBX 7 6 0 0
BITMAP
EC
92
92
92
92
92
ENDCHAR
STARTCHAR n
ENCODING 110
SWIDTH 462 0
DWIDTH 6 0
BBX 5 6 0 0
BITMAP
B0
C8
88
88
88
88
ENDCHAR
STARTCHAR o
ENCODING 111
SWIDTH 462 0
DWIDTH 6 0
BBX 5 6 0 0
BITMAP
70
88
88
88
88
70
ENDCHAR
STARTCHAR p
ENCODING 112
SWIDTH 462 0
DWIDTH 6 0
BBX 5 9 0 -3
BITMAP
F0
88
88
88
88
F0
80
80
80
ENDCHAR
STARTCHAR q
ENCODING 113
SWIDTH 462 0
DWIDTH 6 0
BBX 5 9 0 -3
BITMAP
78
88
88
88
88
78
08
08
08
ENDCHAR
STARTCHAR r
ENCODING 114
SWIDTH 385 0
DWIDTH 5 0
BBX 4 6 0 0
BITMAP
B0
C0
80
80
80
80
ENDCHAR
STARTCHAR s
ENCODING 115
SWIDTH 385 0
DWIDTH 5 0
BBX 4 6 0 0
BITMAP
70
80
40
20
10
E0
ENDCHAR
STARTCHAR t
ENCODING 116
SWIDTH 385 0
DWIDTH 5 0
BBX 4 8 0 0
BITMAP
40
40
F0
40
40
40
40
30
ENDCHAR
STARTCHAR u
ENCODING 117
SWIDTH 462 0
DWIDTH 6 0
BBX 5 6 0 0
BITMAP
88
88
88
88
98
68
ENDCHAR
STARTCHAR v
ENCODING 118
SWIDTH 462 0
DWIDTH 6 0
BBX 5 6 0 0
BITMAP
88
88
50
50
20
20
ENDCHAR
STARTCHAR w
ENCODING 119
SWIDTH 615 0
DWIDTH 8 0
BBX 7 6 0 0
BITMAP
92
92
AA
AA
44
44
ENDCHAR
STARTCHAR x
ENCODING 120
SWIDTH 462 0
DWIDTH 6 0
BBX 5 6 0 0
BITMAP
88
50
20
20
50
88
ENDCHAR
STARTCHAR y
ENCODING 121
SWIDTH 462 0
DWIDTH 6 0
BBX 5 9 0 -3
BITMAP
88
88
88
50
50
20
20
20
C0
ENDCHAR
STARTCHAR z
ENCODING 122
SWIDTH 385 0
DWIDTH 5 0
BBX 4 6 0 0
BITMAP
F0
10
20
40
80
F0
ENDCHAR
STARTCHAR Amacron
ENCODING 256
SWIDTH 615 0
DWIDTH 8 0
BBX 7 10 0 0
BITMAP
7C
00
10
28
28
44
44
7C
82
82
ENDCHAR
STARTCHAR amacron
ENCODING 257
SWIDTH 462 0
DWIDTH 6 0
BBX 5 8 0 0
BITMAP
70
00
70
08
78
88
88
78
ENDCHAR
STARTCHAR Emacron
ENCODING 274
SWIDTH 462 0
DWIDTH 6 0
BBX 5 10 0 0
BITMAP
70
00
F8
80
80
F0
80
80
80
F8
ENDCHAR
STARTCHAR emacron
ENCODING 275
SWIDTH 462 0
DWIDTH 6 0
BBX 5 8 0 0
BITMAP
70
00
70
88
F8
80
88
70
ENDCHAR
STARTCHAR Imacron
ENCODING 298
SWIDTH 308 0
DWIDTH 4 0
BBX 3 10 0 0
BITMAP
E0
00
E0
40
40
40
40
40
40
E0
ENDCHAR
STARTCHAR imacron
ENCODING 299
SWIDTH 308 0
DWIDTH 4 0
BBX 3 8 0 0
BITMAP
E0
00
40
40
40
40
40
40
ENDCHAR
STARTCHAR Omacron
ENCODING 332
SWIDTH 538 0
DWIDTH 7 0
BBX 6 10 0 0
BITMAP
78
00
78
84
84
84
84
84
84
78
ENDCHAR
STARTCHAR omacron
ENCODING 333
SWIDTH 462 0
DWIDTH 6 0
BBX 5 8 0 0
BITMAP
70
00
70
88
88
88
88
70
ENDCHAR
STARTCHAR Umacron
ENCODING 362
SWIDTH 538 0
DWIDTH 7 0
BBX 6 10 0 0
BITMAP
78
00
84
84
84
84
84
84
84
78
ENDCHAR
STARTCHAR umacron
ENCODING 363
SWIDTH 462 0
DWIDTH 6 0
BBX 5 8 0 0
BITMAP
70
00
88
88
88
88
98
68
ENDCHAR
STARTCHAR uni0304
ENCODING 772
SWIDTH 0 0
DWIDTH 0 0
BBX 3 1 -5 7
BITMAP
E0
ENDCHAR
ENDFONT
