{
  "width": 1280,
  "height": 520,
  "background": "#2d3350",
  "scenery": [
    {"path": "M0 0H1280V200Q1200 130 1130 210T980 170T800 230T600 150T380 210T190 140T0 190Z", "fill": "#262b45"},
    {"path": "M0 520V380Q90 320 180 390T400 350T640 370T880 350T1100 380T1280 340V520Z", "fill": "#262b45"},
    {"path": "M640 440l-14-58 14-20 14 22zM658 440l14-44 18-10 2 22-20 34zM624 440l-26-30 0-18 16 8z", "fill": "#7fd8e0", "stroke": "#d5f7fa"},
    {"path": "M1200 440l-12-50 12-18 13 20zM1216 440l12-38 16-8 2 18-18 30z", "fill": "#e59be8", "stroke": "#fbdcfc"}
  ],
  "walls": [
    {
      "path": "M-20-20H1300V70Q1250 60 1225 75L1205 135L1182 80Q1100 50 1020 85C950 110 935 205 885 212C830 218 815 130 750 100Q700 80 672 84L655 135L634 84Q560 70 510 100C460 130 450 212 405 214C355 214 340 120 280 90Q200 55 120 70L100 118L80 74Q30 70-20 100Z",
      "fill": "#8a6f5c", "stroke": "#4b392e", "stroke_width": 4
    },
    {
      "path": "M-20 540H1300V430Q1150 450 1030 420C960 400 935 296 885 292C830 290 815 380 750 415Q640 455 520 420C465 400 450 338 405 336C355 336 345 385 280 395Q120 410-20 385Z",
      "fill": "#8a6f5c", "stroke": "#4b392e", "stroke_width": 4
    }
  ],
  "body": {
    "path": "M140 190C175 190 196 212 200 242C210 246 232 256 230 272C229 282 218 284 211 282C216 310 206 334 186 346C196 352 198 366 182 367C168 368 158 366 154 357Q140 359 126 357C122 366 112 368 98 367C82 366 84 352 94 346C74 334 64 310 69 282C62 284 51 282 50 272C48 256 70 246 80 242C84 212 105 190 140 190Z",
    "fill": "#f7b98b", "stroke": "#4a2c1d", "stroke_width": 3
  },
  "features": [
    {"path": "M68 298Q140 318 212 298C212 318 203 336 186 346Q170 356 154 357Q140 359 126 357Q110 356 94 346C77 336 68 318 68 298Z", "fill": "#e4572e", "stroke": "#4a2c1d", "stroke_width": 3},
    {"path": "M186 346C196 352 198 366 182 367C168 368 158 366 154 357Q170 356 186 346ZM94 346C84 352 82 366 98 367C112 368 122 366 126 357Q110 356 94 346Z", "fill": "#6b4226", "stroke": "#4a2c1d", "stroke_width": 3},
    {"path": "M124 320h32v12q-16 14-32 0z", "fill": "#f58a5c", "stroke": "#4a2c1d"},
    {"path": "M83 230C91 206 111 190 140 190C169 190 189 206 197 230Q140 216 83 230Z", "fill": "#ffd23f", "stroke": "#4a2c1d", "stroke_width": 3},
    {"ellipse": [152, 208, 11, 10], "fill": "#fffbe0", "stroke": "#4a2c1d", "stroke_width": 2.5},
    {"ellipse": [106, 272, 11, 7], "fill": "#f0786e", "opacity": 0.6},
    {"ellipse": [186, 272, 11, 7], "fill": "#f0786e", "opacity": 0.6},
    {"path": "M113 249a11 13 0 0 1 22 0a11 13 0 0 1-22 0zM157 249a11 13 0 0 1 22 0a11 13 0 0 1-22 0z", "fill": "white", "stroke": "#4a2c1d", "when": ["happy", "stuck", "worried"]},
    {"path": "M122 250a5.5 6.5 0 0 1 11 0a5.5 6.5 0 0 1-11 0zM166 250a5.5 6.5 0 0 1 11 0a5.5 6.5 0 0 1-11 0z", "fill": "#2b1a12", "when": ["happy"]},
    {"path": "M121 250a3 3 0 0 1 6 0a3 3 0 0 1-6 0zM165 250a3 3 0 0 1 6 0a3 3 0 0 1-6 0z", "fill": "#2b1a12", "when": ["stuck", "worried"]},
    {"path": "M115 241l18 8-18 8M177 241l-18 8 18 8", "stroke": "#2b1a12", "stroke_width": 3.5, "when": ["straining"]},
    {"path": "M114 248q10 10 20 0M158 248q10 10 20 0", "stroke": "#2b1a12", "stroke_width": 3.5, "when": ["exhaling"]},
    {"ellipse": [147, 265, 8, 6], "fill": "#ee9466", "stroke": "#4a2c1d"},
    {"path": "M128 278q19 6 38 0q-4 19-19 19t-19-19z", "fill": "#7a2222", "stroke": "#4a2c1d", "when": ["happy"]},
    {"path": "M131 279h32a6 6 0 0 1 0 13h-32a6 6 0 0 1 0-13zM138 279v13M147 279v13M156 279v13", "fill": "white", "stroke": "#4a2c1d", "when": ["straining"]},
    {"ellipse": [147, 286, 8, 9], "fill": "#7a2222", "stroke": "#4a2c1d", "when": ["exhaling"]},
    {"path": "M129 291q4-9 9-4t9-2t9 2t9 4", "stroke": "#4a2c1d", "stroke_width": 3, "when": ["stuck"]},
    {"path": "M112 237l20-7M180 237l-20-7M133 291q14-13 28 0", "stroke": "#4a2c1d", "stroke_width": 3, "when": ["worried"]},
    {"path": "M114 253q10-14 20 0M158 253q10-14 20 0", "stroke": "#2b1a12", "stroke_width": 3.5, "when": ["proud"]},
    {"path": "M122 276q25 7 50 0q-5 20-25 20t-25-20z", "fill": "white", "stroke": "#4a2c1d", "when": ["proud"]}
  ],
  "mouth": [147, 286],
  "route": "M140 280Q280 275 405 275T650 258T885 252Q1010 252 1130 270",
  "stops": [
    {"name": "hello", "at": [140, 280], "wait": 3},
    {"name": "worried", "at": [650, 258], "until": 14.5},
    {"name": "proud", "at": [1130, 270], "wait": 2}
  ]
}
