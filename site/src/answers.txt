first-climb L0 L1 D2 L3 L4 S2 L6 L7 S5,D8 S8 S9,D10 L11 L12 U13 L14 L15 D0 L17 L18 L19 L20 S0 L22 L23 L24 L25 S21,D26 S27 S28 D1 L30 L31 L32 S1 L34 L35 L36 S33,D37 S37 S38,D39 L40 S39 L42 L29,S41,D43 S10 L45 L46 L44,S13,D47 L48 L49 S16,U50 D26 S52 S53 L54,S41,D43 L55,S13,D47 L56 L57 S58 S51,U59
last-gap D0 D1 L2 S1 L4 S3,D5 L6 L7 R8 L9 L10 L11 R12 L13 U14 U15 S14 S15,U17 S16,U18 L3 L5 S20,D21 L22 L20 R24 L21 R26 R23,S25,D27 L28 L29 L30 S31 U32 R33 S21 L35 R36,S27 L37 L38 L39 S31,D40 R41 L42 L34,U43 L44 L19,U45 L46 L47 L48 R1 L50 L51 D52 L53 L54 L55 R56 R57 R55 L59 L60 L58,R61 L1 D63 L0 D65 R66 R64,D67 R63 L69 L68,D70 L71 L72 R73 L74 L75 L76 L62,R77 L78 U79 U80 D50 R0 D83 L84 L82,D85 L86 L87 L88 S50 L90,S85 L91 L92 L93 S89,D94 R2 L96,D51 L97 L98 L99 L100 R4 L102,S51 L103 L104 L105 L106 L95,S101,D107 L89 R109 L94 R111 R108,S110,D112 R113 R95 R89 L116 R94 L118 L115,S117,D119 R100 L121 L122 R106 L124 L125 L120,S123,D126 R110 L117 L128,R129 R112 L119 L131,R132 L114,R127,S130,D133 R3,D69 L135 L136 L137 R138 L139 L140 R5,S69 L142 L143 L144 R145 L146 L147 S141,D148 S63 S65 R151 R150,S67,D152 L153,S70 L154 L155 R156 L157 L158 L159 L149,S77,D160 R101 R162 L163,R123 L141 L65 R166 R167 R168 L169 L170 L171 L172 L173 D174 L164,R165,D175 R107 R177 L178,R126 L148 S174 L179,R180,S175,D181 L134,R161,S176,D182 L183,S79 S80,U184 S81,U185 L186 L187 L85 L189 L190 D191 L52 L193 L194 L192,D195 L191 R197 R196,D198 R199 R192 R191 L202 L201,D203 R194 L205 L206 L204,D207 R198 L203 L209,R210 L200,R208,D211 R195 R213 L214,R207 L70 L216 R217 L218 L219 L220 L215,R221 L212,D222 L223 U224 U225 L226 L227 L228 D66 L230 S66,D151 L232 S231,D233 L234 L235 L236 L237 U238 R239 R240 R241 S64,D150 L243 L244 L245 D217 S217 R246,S247,D248 L249 L250 L251 R252 R253 L242,U254 S224 L255,S225,U256 L257 L258 L259 L188,S229,U260 D67 L262 L263 L264 R265 L266 L267 L268 R269 L270 U271 D85 L273 L274 L275 S85 L277 L278 L279 S276,D280 L281 L276 R283 L280 R285 R282,S284,D286 R287 R281 R276 L290 R280 L292 L289,S291,D293 L294 R284 L291 L296,R297 R286 L293 L299,R300 L288,R295,S298,D301 S67,D152 L303 L304 L305 R306 L307 L308 L309 S269,D310 D175 S175,D181 L302,R311,S312,D313 L314,S271 S272,U315 S315 S316,U317 L318 L319 L242 L192 R322,D198 R323 L204 L324,R325,D211 L326 L327 U328 S328 L321,S329,U330 L331 L332 L333 S238 R335 R336 R337 L338 L339,S330 L340 L341 L342 L320,S334,U343 R49,S261,U344
round-the-lake D0 L1 L2 D3 S0 L5 L6 S3,D7 S4,D8 L9 L10 U11 L0 D13 L14 D15 S13 L17 S15,D18 S16,D19 L20 L21 L22 L12,U23 L24 L23 R26 R25,U27 L11 L29 R30 R31 R28,U32 R27 L34 L33,U35 L36 L37 L38 U39 D7 D41 L42 L43 U44 L45,U23 L46 R47,U27 L44 L49 R50 R51 R48,U52 L53,U35 L54 L55 L56 S57 S40,U58
over-and-under D0 L1 L2 D3 L4 L5 L6 S3 L8 L9 L10 S7,D11 S11 S12,D13 L14 S15 L12 S17 R18 R16,S19 U20 R21 R22 R23 R24 U25 L3 L27 D28 L29 L30 S31 R32 U33 U34 R35 R36 R37 S28 L39 S30,D40 L41 S42 R43,S33 S34,U44 R45 R46 R47 S38,U48 R49 R50 R20 U52 R53 S44 R55 R56 R57 R54,S48,U58 R59 R60 R26,S51,U61 S19 U63 R64 R65 R66 R67 S63 R69 R70 R71 R72 S68,U73 R63 U75 R76 S33 S34,U78 R79 R80 R81 S78 R83 R84 R85 R77,S82,U86 R87 R88 S75 R90 R91,S86 R92 R93 R74,S89,U94 S62,U95 R96 L40 S31,D98 L99 R100 U101 S101 S102,U103 R104 R105 R106 R107 U108 R102 U110 R111 R112 R113 R114 R103 S110,U116 R117 R118 R119 R120 R109,S115,U121 S103 R123 R124 R125 R126 S108,U127 S116 R129 R130 R131 R132 R128,S121,U133 S122,U134 S135 R62 L32 R138 U139 R140 R141 U142 R143 R144 R145 S139 R147 R148 S142,U149 R150 R151 R152 S146,U153 S149 R155 R156 R157 S153,U158 S154,U159 R51 L161 L137,R160,S162 L97,R136,S163
short-measure D0 R1 R2 R3 D4 D5 R6 s7 S4 S5,D9 R10 S7,D11 s11 S8,s12,D13 R14 R15 S9 R17 S11,D18 s18 S13,s19,D20 R21 R22 S16,D23 R24 U25 R26 s4 s5,D28 R29 D30 S28,s9 R32 S30,D33 S31,D34 R35 R36 S33 S34,D38 R39 R40 S37,D41 R42 s43 R44 s27,U45 R43 U47 L48 R25 s50 L51 L46,s49,U52 U53 s0 R55 D56 R57 R58 R59 D60 D61 s60 s61,D63 s62,D64 R65 S60 S61,D67 S63,s67 S64,s68,D69 R70 S66,D71 R72 R73 R74 U75 S75 S76,U77 L78 L79 L54,U80 L81 L82 L83 L84 U85 L86 R4 D88 D89 S88 S89,D91 S90,D92 R93 R94 R95 U96 s96 s97,U98 R99 U100 R97 U102 L103 R98 U105 R96 U107 L108 L106,s109 L101,s104,U110 L111 L112 L113 L114 U115 s115 s116,U117 L118 L119 L120 L50 L27,U122 U123 L124 L125 L126 L127 L128 U129 L130 L131 L87,S121,s132
spiral D0 L1 D2 L3 S4 D5 L6 L7 S0 L9 S2,D10 L11 S4,D12 S10 L14 S12,D15 S13,D16 L17 L18 S8,D19 S20 U21 L22 L23 S19 S20,D25 S26 L27 L28 S24,U29 S29 S30,U31 L32 L33 S31 L35 L36 S34,U37 U38 L39 L40 L41 U42 L43 L44 D15 D46 L47 L48 D49 S49 S50,D51 L52 L53 S54 S55 L56 U57 L58 S57 L60 S59,U61 L62 L63 L64 L41,U65 S12 D67 L68 L69 D70 S71 U72 L73 L74 S70 S71,D76 S77 L78 L79 S75,U80 S80 S81,U82 L83 L84 S82 L86 L87 S85,U88 S88 S89,U90 D10 L92 S93 D94 L95 L96 D97 S97 S98,D99 L100 U101 L102 S101 L104 S103,U105 S105 S106,U107 L108 L109 S107 L111 L112 S110,U113 L114 S113 L116 L91,S115,U117 L118 L77 L120 S121 S122 L123 S124 L125 S126 L127 L128 L129 L119,U130 S66,U131 L132 L133 S45,U134 L13 D136 S136 S137,D138 S138 S139,D140 L141 L142 U143 L144 S143 L146 S145,U147 L148 S147 L150 S149,U151 U152 L153 L154 L155 S151 S152,U157 L158 L159 L160 S156,U161 L162 L163 U164 L165 L166 U157 L168 L169 L170 U171 L172 L173 S174 L175 L176 L135,S167,U177 L124 U179 L180 L181 L182 U183 S179 L185 L186 L187 S183,U188 S184,U189 L190 L191 S192 L193 L194 L178,U195 U61 L197 L198 L199 U200 U90 L202,U117 L203 L204,U130 S201,U205 L206 L207 L204 S90 S120 L211 S212 S213 L214 L215 S216 L217 L210,S218 L219 L220 S209,U221 L222 L223 S208,U224 D9 L226 L227 L228 L229 L230 D231 L232 L233 L234 S235 L236 S237 L238 S239 S240 L241 D242 L243 S242 L245 S244,D246 S246 S247,D248 S248 S249,D250 L251 L252 U253 L225,S177,U254 L255,S195 S196,U256 U85 L258 U259 L260 L261 L262 L263 U34 L265 L26 U267 L268 S267 L270 S269,U271 S271 S272,U273 L274 L275 L276 S273 L278 L279 L280 L38,S277,U281 S266,U282 L283 L284 L285 L286 S264,U287 L38,U281 S266,U289 L290 L291 L292 L293 L216 L89,U295 L90,S295 S296,U297 L298 L299 L300 L301 S294,U302 S288,U303 L30 L31 S305,U306 L307 U308 D93 S93,D15 S310,D311 L312 L313 D314 S314 S315,D316 L317 U318 L319 S318 L321 S320,U322 L323 S322 L325 S324,U326 L327 L328 L309,U329 L318 U331 S331 S332,U333 L334 S333 L336 S335,U337 L338 L339 L340 L330,U341 L342 U343 L344 L267 U346 S346 S347,U348 L349 L350 L351 U352 L353 U354 L355 L356 L357 S8 S359 L360 L361 S362 U363 L364 L365 L366 U367 L368 S369 L370 L371 L372 L345,S358,U373 U326 L375 L376 L309,U377 U337 L379 L380 L381 L378,U382 L383 L81 L82 S385,U386 L387 S386 L389 S388,U390 L107 U392 L393 L394 L213 S396 L397 L398 L391,S395,U399 L101 S401 S402 L403 U404 L405 L406 L407 L126 L409 L400,S408,U410 L411 S384,U412 L413 L414 S374,U415 L416 U382 L418 U390 L420,U399 L421,S408,U410 L422 S419,U423 L424 L425 L420 L427 L428 S390 L430 L431 L432 S429,U433 L434 L435 S426,U436 L0 D438 L439 L440 D441 L442 L443 L444 S441 L446 L447 L448 S445,D449 L450 S451 L452 S453 L454 L455 S456 S457 D458 L459 L460 S458 L462 L463 S461,D464 S464 S465,D466 L467 U468 L469 L437,U470 L304,S417,U471 U348 L473 L474 U475 L476 L477 L478 U122 L480 L481 S482,U179 L483 L484 L485 S479,U486 L487 S488 L475 U490 L491 L492 L482 L179 S494,U495 L496 L497 S493,U498 L499 L500 L489,S501 S502 L503 L504 L472,U505 S79 L507 U508 L509 L510 L511 L512 L513 U514 L515 L516 L517 S518 L519 U520 L521 U495 L523 L524 L525 U526 L527 S528 S529 S507 L531 S532 L533 L534 L535 U536 L537 L538 L539 L540 L541 L530,U542 L543,S520 L544 L506,S522,U545 S317 L547 L548 S549 S550 L551 L552 U553 L554 U555 L556 L557 L558 L559 S100 L561 L562 S563 S564 L565 L566 U567 L568 S567 L113 L570,S571 S569,U572 L573 L574 L575 L576 S560,U577 L570 S569,U579 L580 L581 L582 L583 S579 L585 L586 L587 L588 S584,U589 S578,U590 L564 S592 L593 U594 S392 L596 L597 L595,U598 S404 L600 L601 L602 L599,U603 L604 U605 L606 L607 L595 L609 L610 S594 L612 L613 L614 S611,U615 L616 L617 S608,U618 L619 L591,S620 U333 L622 L623 U624 L625 L626 L627 U402 L629 L630 L404 S631,U632 L633 L634 L635 S628,U636 L637 S638 L624 U640 L641 L642 L631 L632 S644,U645 L646 L647 S643,U648 L649 L650 L639,S651 S652 L653 L654 L621,S655 U645 L657 L658 L659 U660 L661 S662 S663 S562 S665 L666 S667 L668 L669 L670 U671 L672 L673 L674 L675 L676 L664,U677 L665 U679 L680 L681 L682 L683 L684 U685 L686 L687 L688 S689 L690 L678,S691 L692 L656,S693 L257,S546,U694
summit R0 D1 D2 L3 L4 L5 D6 L7 L8 D9 S6 L11 L12 S9,D13 S10,D14 R15 s16 S13 S14,D18 R19 S16,D20 s20 S17,s21,D22 L23 L24 S25 S26 L27 U28 L29 L30 L31 L32 L33 U34 U35 R36 R37 R38 R39 U40 s40 s41,U42 R43 L6 D45 D0 R47 D48 L2 L49,D50 L51 L52 L53 L54 L46,D55 s55 s56,D57 L45 s59 R60 R58,D61 D62 S45 L64,S55 S57,s65 R66,S61 S62,D67 S63,D68 L69 L70 L71 R72 L73 L74 U75 S75 S76,U77 R78 R79 R80 R81 S82 U83 U84 R85 R86 R87 U88 s88 s89,U90 L0 R92 R93 D94 D95 R96 R97 D98 R99 s100 S98 R102 S100,D103 s103 S101,s104,D105 R98 D107 s107 s108,D109 L110 S107 S109,s112 L113 L106,S111,D114 L109 L101,D116 L107 L100,D118 R119 R117,s120 L108 L112 L104,S122,D123 L103,S118 R125 R124,S120,D126 L105,S116 R128,s126 R115,S121,s127,D129 R130 R131 S132 D133 S103 S105,s135 L136,S114 L135,S123 R138,S126 R137,S129,s139 R140 R141 S132,D142 S143 S134,D144 R145 R146 L147 R134 R149 L150 R132 R152 L153 L154 D155 S155 L151,S156,D157 R144 R159 L160 L161,S157 L148,S158,D162 L163 S164 U165 L166 L167 U168 L169 U170 L171 L172,S88 S89,U173 S90,s173 S91,s174,U175 L47 D177 R178 R179 R180 s181 R182 R183 R184 D185 D186 S186 S187,D188 R189 R187 L191 R188 L193 L190,S192,D194 L195 L196 U197 L198 S197 L200 S199,U201 L202 S201 L204 S203,U205 L199 L201 S207,U208 R209 S208 R211 R206,S210,U212 R213 R214 R215 U216 R217 U218 s218 s219,U220 R221 R222 U223 D56 D59 R226 R225,D227 S56,D65 S59 R230 R229,S227,D231 S228,D232 S65 R234,S231 S232,D235 S233,D236 L237 L238 L239 U240 s240 s241,U242 L243 S240 S242,s245 L246 S244,U247 L242 U249 L240 U251 R252 R250,s253 L241 L245 S255,U256 S251 R258 R257,S253,U259 S249 R261,s259 R248,S254,s260,U262 R263 R264 U265 R266 R267 U268 s1 s2,D270 L271 L272 D273 L274 L275 L276 D277 D278 R279 s280 S277 S278,D282 R283 S280,D284 s284 S281,s285,D286 L287 L288 U289 L290 S289 L292 S291,U293 L294 L25 U296 S296 S297,U298 L299 S293 L301 S295,s300,U302 L291 L297 L293 S304,s305,U306 L296 s308 R309 R307,U310 L298 S306,s312 R313,S310 R303,S311,U314 L289 U316 L317 S316 L319 S318,U320 L316 U322 R323 S322 R325 R321,S324,U326 R327 S320 R329,S326 R330 R315,S328,U331 R332 R333 U334 R335,s268 s269,U336 R337 R59 R56,D339 L340 L339 R342 R341,D343 D344 L345 L346 U347 S347 S348,U349 L350 S349 L352 S351,U353 S353 S354,U355 L356 s357 L358 L359 L360 L361 U362 U363 U355 L365 s366 L367 L368 L369 L370 U371 s371 s372,U373 s364,U374 s53 L376 L377 L378 R379 R380 D381 D382 L383 L384 L385 U386 s386 s387,U388 L389 S386 S388,s391 L392 S390,U393 L387 L391 S395,U396 R397 R394,s398 R399 R400 U401 R402 R403 U404 S393 S396 R407 R406,s408 R409 R410 S401,U411 R412 R413 S404,U414 S405,U415 R269 R268 L418 L417,U419 R336 S414 L421,S415,s419,U422 L338,R375,S416,s420,U423 R424 R425 R426 R224,U427 R41 R40 L430 L429,U431 R42 U72 S72 S434,U435 L436 S435 L438 S437,U439 L434 L435 S441,U442 L72 U444 R445 S444 R447 R443,S446,U448 S442 R450,S448 R440,S449,U451 R452 R453 R454 U455 U456 S455 S456,U458 S457,U459 R460 R461 R462 s463 L464 L463 R466 R465,S223,s467 L433,R468,S427,s431 L44,R176,S428,s432,U469 R223 R91,U471 s239 L473 U474 S474 S475,U476 L477 L478 L479 L480 U481 L482 U483 L484 L485 L486 U487 L488 L489 L490 s491 U239 L493 R228 R227 L496 L495,D497 L498 L499 U500 S500 S501,U502 R240,S502 R494,S503,U504 L505 L506 s507 L508 L509 U510 L511 L512 U513 s494 R242 R515,U516 R494,U504 L518 L517,s519 L520 L521 L522 U523 L524 U70 L526 L527 s225,D58 s226,D60 R530 R529,D531 S58,s229,D66 S60,s230 R534 R533,S531,D535 S532,D536 S66,s234 R538,S535 S536,D539 S537,D540 L541,S70,s238 L542 L543 S528,U544 R545 R532 R531 L548 L547,D549 L550,s499 L551 U552 S552 R528,S553,U554 L555 R544,S554 L557 L546,S556,U558 L559 L560 s561 L562 L563 s525,U564 L519 s566 L567 L568 U569 L570 L571 L565,s572 s514,U573 L574 R241 U502 L577 L504 L576,S578,U579 L580 L581 L582 s583 L584 U585 L586 U587 L588 L589 L575,s590 L583 U592 s592 s593,U594 L595 U596 L597 L598 L599 s0 s47,D601 L602 R177,D93 L601 R605,s93 R603,s604,D606 R607 R608 D609 S610 R611 R612 D613 R614 R613 L616 L615,D617 R618 R617 L620 L619,D621 R622 R623 L624 R625 R626 D627 S627 S628,D629 R624 D631 S631 S632,D633 L634 L635 L630,R636 L637 L638 U639 s639 s640,U641 L642 L643 U644 L591,s600,U645 L646 L647 U648 R89 R88 L651 L650,U652 R90 U645 L655 L656 L654,S657,s652 L472,R492,S649,s653,U658 R467 R174,U660 R463 U662 L663 L664 R173 L666,S652 L661,R665,S653,U667 D50 L669 L670 L671 L672 L46,D673 s673 s674,D675 R676,D61 D677 L64,S673 S675,s679 R680,S61 S677,D681 S678,D682 L683 L684 L685 R686 L687 L688 U689 S689 S690,U691 R692 R693 R694 R695 S696 U697 U698 R699 R700 R701 s702 L172,S702 S703,s704 R705 s92 R707 D708 R709 R710 D711 R712 D713 s713 s714,D715 D601 L717 D93 R718,s719,D606 R720 R721 D722 R723 D724 R725 R716,s726 S724 R728 S726,D729 S713 S715,s731 R732,s729 S727,s730,D733 S729 S730,D735 S733,s735 S734,s736,D737 R738 S735 S737,s740 R741 S739,D742 R743 L744 R745 R746 D747 S747 S748,D749 R744 D751 S751 S752,D753 L754 L755 L750,R756 L757 U758 L759 L760 U761 L762 U763 L764 R765 L766 L767 L768 R703 S723 R771 R772 D773 R774 R773 L776 L775,D777 R778 R777 L780 L779,D781 R782 R783 L784 R785 R786 D787 S787 S788,D789 R784 D791 S791 S792,D793 L794 L795 L790,R796 L797 L798 U799 s799 s800,U801 L802 L803 U804 U805 L806 L807 R702 L809 L770,S808,s810 R704 L812,S810 L706,R769,S811,s813 L470,S659,s668,U814
