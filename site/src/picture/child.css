.child, .head, .pupil { transition: transform 0.45s ease-out; }

.hair { fill: #3a2230; }
.skin { fill: #d99a6c; }
.cheek { fill: #e5726c; opacity: 0.5; }
.pyjamas { fill: #f0c661; }

.feature, .collar, .parting, .bobbles, .sleeve, .held-chalk { fill: none; stroke-linecap: round; stroke-linejoin: round; }
.feature { stroke: #3a2230; stroke-width: 2.6; }
.feature.open { fill: #7a2c3c; }
.collar { stroke: #fff6e0; stroke-width: 5; }
.parting { stroke: #6b4548; stroke-width: 2; }
.bobbles { stroke: #f58fa8; stroke-width: 7; }
.sleeve { stroke: #f0c661; stroke-width: 24; }
.held-chalk { stroke: #fff; stroke-width: 8; }

.listening .head, .pleased .head { transform: rotate(-6deg); }
.listening .pupil, .pleased .pupil, .huddled .pupil { transform: translate(2px, -2.5px); }
.huddled { transform: translateY(36px); }
.struck { transform: translateY(-14px); }
.cross { transform: translateY(-34px); transition-duration: 0.15s; }
.telling { transform: translateY(-34px); }
.drowsy, .turned_away { transform: translateY(18px); }
.drowsy .head { transform: rotate(14deg); }

.eyes { transform-origin: 0 8px; animation: blink 5s step-end infinite; }
@keyframes blink { 97% { transform: scaleY(0.1); } }
