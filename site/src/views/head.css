.hide, .crease, .bow-tie, .tooth { stroke: var(--outline); stroke-width: 2.5; }
.hide { fill: var(--hide); }
.crease { fill: none; }
.chin { fill: var(--belly); }
.mouth { fill: #7d2433; }
.tooth { fill: var(--cream); stroke-width: 1.5; }
.bow-tie { fill: #c8402f; }
.iris { fill: var(--gold); }
.pupil, .nostril { fill: var(--outline); }
.pupil { transition: translate 0.4s; }
.tear { fill: #a5dcff; animation: weep 1.6s ease-in 6; }

.eyelid { fill: var(--dark-hide); transform-origin: 0 -17px; transition: transform 0.4s; }
.upper-jaw { transform-origin: 668px 112px; transition: rotate 0.4s; }

.watchful .eyelid { transform: scale(0.7, 0.35); }
.watchful .pupil { translate: -7px 1px; }
.tearful .eyelid { transform: translate(-6px, 1px) rotate(-22deg); }
.gloating .upper-jaw { rotate: -11deg; animation: laugh 0.2s 8 alternate; }

@keyframes laugh { to { rotate: -4deg; } }
@keyframes weep { to { translate: 0 55px; opacity: 0; } }
