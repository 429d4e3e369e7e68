.side-view { position: relative }
svg { display: block; width: 100% }

text {
  fill: #a9cad8;
  font-size: 12px;
  paint-order: stroke;
  stroke: #0a3348b0;
  stroke-linejoin: round;
  stroke-width: 3;
}

.speed { fill: #e3f2f7 }

.caption {
  display: block;
  padding: 1px 14px 3px;
  background: #071e31;
  box-shadow: 0 -1px #071e31;
  color: #a9cad8;
  text-align: center;
}

.arrow {
  fill: none;
  stroke: #8fdcf0;
  stroke-width: 2;
  stroke-linecap: round;
  stroke-linejoin: round;
}

.pellets path { stroke: var(--tone); stroke-width: 3.4; stroke-linecap: round }
.pellets .in-pipe { stroke-width: 2.6 }
.pellets .unknown { opacity: 0.55 }
.pellets .eaten { stroke-width: 6; opacity: 0.85 }

p {
  margin: 0;
  padding: 2px 10px;
  border-radius: 99px;
  background: #fffffff2;
  color: #12303f;
  font-size: 0.8rem;
}

.doing { position: absolute; top: 8px; right: 8px }

.fog {
  position: absolute;
  inset: 0;
  margin-top: 8%;
  display: grid;
  place-items: center;
  background: var(--hatching);
}

@media (width < 700px) {
  .doing { position: static; padding: 8px 14px 0; background: none; color: inherit }
  text { font-size: 18px }
  .pellets path { stroke-width: 5 }
}
