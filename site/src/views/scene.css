@property --zenith { syntax: "<color>"; inherits: false; initial-value: #0b1130 }
@property --horizon { syntax: "<color>"; inherits: false; initial-value: #27346b }

.scene {
  --ground: 2.75rem;
  position: relative;
  overflow: hidden;
  background:
    linear-gradient(#1b2238 0 0) bottom / 100% var(--ground) no-repeat,
    linear-gradient(var(--zenith), var(--horizon) 80%);
  transition: --zenith 0.8s, --horizon 0.8s;
}

[data-sky="night"] { --zenith: #0b1130; --horizon: #27346b; --daylight: 0% }
[data-sky="twilight"] { --zenith: #27306b; --horizon: #d9795a; --daylight: 25% }
[data-sky="day"] { --zenith: #4e9fe0; --horizon: #cfe8f5; --daylight: 100% }

.skyline {
  position: absolute;
  inset: 0 0 var(--ground);
  background: url(/skyline.svg) bottom left / 62rem repeat-x;
  opacity: 0.16;
}

.sun, .moon {
  position: absolute;
  width: 1.9rem;
  height: 1.9rem;
  border-radius: 50%;
  transition: left 0.5s linear, top 0.5s linear;
}

.sun { background: #fff2b8; box-shadow: 0 0 1.5rem 0.6rem #ffe58a }
.moon { box-shadow: inset -0.45rem -0.25rem 0 #f1efe0 }

.street {
  position: relative;
  display: flex;
  justify-content: safe center;
  min-height: 11rem;
  margin: 0;
  padding: 3rem 0.75rem 0;
  overflow-x: auto;
  outline-offset: -2px;
  scrollbar-width: thin;
}

li {
  position: relative;
  display: flex;
  flex: 1 0 4.25rem;
  flex-direction: column;
  align-items: center;
  justify-content: end;
  min-width: 0;
  max-width: 7rem;
  margin: 0;
}

.name {
  width: 100%;
  height: var(--ground);
  padding: 0.3rem 0.25rem 0;
  overflow: hidden;
  border-top: 3px solid #333c5c;
  background: #1b2238;
  color: #97a0bb;
  font-size: 0.75rem;
  line-height: 1.1rem;
  text-align: center;
  overflow-wrap: anywhere;
}

.on .name { border-color: var(--tone); color: #fff }
.short .name { border-top: 3px dashed var(--missed); color: var(--missed) }

/* On a narrow screen, the street folds into terraces so that all of it can be seen. */
@media (width < 56rem) {
  .street { flex-wrap: wrap; padding: 1rem 0 0 }
  li { flex-basis: 3.6rem; max-width: none }
  li > :global(svg) { max-width: 3.4rem }
  .name { padding-inline: 0.1rem; font-size: 0.68rem }
}
