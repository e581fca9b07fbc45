<svg xmlns="http://www.w3.org/2000/svg" viewBox="0 0 900 150">
  <defs>
    <g id="palm">
      <path d="M-2 0q6-40 1-72h3q8 34 2 72z"/>
      <path d="M1-72q-16-12-30 4 16-7 30-2-20-1-24 18 10-14 25-17 15 3 24 17-3-19-23-18 14-5 29 2-13-16-29-4 8-12 20-12-15-6-21 10-5-16-21-10 12 0 19 12z"/>
    </g>
  </defs>
  <path d="M0 150v-34h30v-22h26v30h22v-52h24v-10h8v10h6v60h40v-26h34v20h40v-46h28v36h24v34zM560 150v-40h28v-30h22v44h26v-70l14-10 14 10v58h24v-20h30v34h44v-50h26v38h36v-18h30v20h46v34z"/>
  <path d="M270 134h300v4H270zM426 150l4-120h4l4 120z"/>
  <path d="M432 40 300 134M432 52l-102 82M432 64l-72 70M432 76l-42 58M432 40l110 94M432 56l76 78M432 72l42 62" stroke="#000" fill="none"/>
  <use href="#palm" x="140" y="150"/>
  <use href="#palm" x="290" y="160"/>
  <use href="#palm" x="742" y="148"/>
  <use href="#palm" x="850" y="156"/>
</svg>
