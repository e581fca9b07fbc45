// The drawings in the scene. Each stands on the bottom edge of an 80 by 120 box, and its style
// sheet lights it up or sets it moving while it's on.
import ../rules/estate/load { Kind }
import ../rules/estate/supply { Source }

pub view LoadPicture(kind: Kind, is_on: Bool) {
  <svg viewBox="0 0 80 120" aria-hidden="true" class.on={is_on}>
    match kind {
      :pump => <WaterTower/>
      :lights => <StreetLight/>
      :gate => <Gate/>
      :homes => <Flats/>
      :security => <GuardPost/>
      :clinic => <Clinic/>
      :freezer => <Kiosk/>
      :cooling => <CooledHouse/>
      :lift => <Tower/>
      :other => <Bungalow/>
    }
  </svg>
}

pub view SourcePicture(source: Source, is_on: Bool) {
  <svg viewBox="0 0 80 120" aria-hidden="true" class.on={is_on}>
    match source {
      :generator => <GeneratorSet/>
      :battery => <BatteryBank/>
    }
  </svg>
}

view Windows(x: Int, y: Int, across: Int, down: Int) {
  for row in 0..down {
    for column in 0..across {
      <rect class="lit" x={x + column * 18} y={y + row * 19} width="10" height="11" rx="1"/>
    }
  }
}

view GeneratorSet() {
  for puff in 0..3 { <circle class="smoke" cx="58" cy="66" r="5"/> }
  <path class="dark" d="M55 70h6v16h-6zM8 115h64v5H8z"/>
  <rect class="engine" x="6" y="84" width="68" height="32" rx="4"/>
  <path class="line" d="M44 92h22M44 98h22M44 104h22M44 110h22"/>
  <rect class="dark" x="13" y="91" width="23" height="15" rx="2"/>
  <circle class="lit" cx="20" cy="98" r="3"/>
  <circle class="lit" cx="29" cy="98" r="3"/>
}

view BatteryBank() {
  <rect class="wall" x="18" y="66" width="44" height="54" rx="3"/>
  <rect class="dark" x="23" y="72" width="34" height="43" rx="2"/>
  for cell in 0..4 {
    <rect class="cell" x="27" y={76 + cell * 9} width="26" height="7" rx="1"/>
  }
}

view WaterTower() {
  <path class="line" d="M22 120l5-64M58 120l-5-64M26 72l30 22H24l30-22M20 56h40"/>
  <path class="dark" d="M24 55V32q0-9 12-10v-3h8v3q12 1 12 10v23z"/>
  <rect class="water" x="28" y="34" width="24" height="17" rx="2"/>
  <path class="line" d="M68 110V30H56"/>
  <path class="flow" d="M68 110V30H56"/>
  <rect class="roof" x="59" y="108" width="18" height="12" rx="3"/>
  <circle class="lit" cx="68" cy="114" r="2.5"/>
}

view StreetLight() {
  <path class="beam" d="M16 44 0 120h38L24 44zM56 44l-14 76h38L64 44z"/>
  <path class="line" d="M40 120V48q0-10-20-8M40 48q0-10 20-8"/>
  <rect class="lit" x="13" y="39" width="14" height="6" rx="3"/>
  <rect class="lit" x="53" y="39" width="14" height="6" rx="3"/>
}

view Gate() {
  <path class="line" d="M14 92h52M14 116h52M20 88v30M28 86v32M36 84v34M44 84v34M52 86v32M60 88v30"/>
  <path class="wall" d="M3 80h12v40H3zM65 80h12v40H65z"/>
  <path class="roof" d="M1 78h16v4H1zM63 78h16v4H63z"/>
  <circle class="lit" cx="9" cy="73" r="4.5"/>
  <circle class="lit" cx="71" cy="73" r="4.5"/>
}

view Flats() {
  <rect class="wall" x="9" y="30" width="62" height="90"/>
  <path class="roof" d="M4 31l12-13h48l12 13z"/>
  <Windows x={17} y={38} across={3} down={4}/>
}

view GuardPost() {
  <path class="beam" d="M24 52l56 22v30z"/>
  <path class="line" d="M12 120V46h6"/>
  <path class="wall" d="M15 42l15 6-3 9-15-6zM30 92h38v28H30z"/>
  <path class="roof" d="M25 93l24-12 24 12z"/>
  <circle class="lit" cx="26" cy="51" r="2.5"/>
  <Windows x={35} y={98} across={2} down={1}/>
}

view Clinic() {
  <rect class="wall" x="7" y="82" width="66" height="38"/>
  <path class="roof" d="M3 78h74v6H3z"/>
  <path class="cell" d="M36 52h8v8h8v8h-8v8h-8v-8h-8v-8h8z"/>
  <Windows x={17} y={93} across={3} down={1}/>
}

view Kiosk() {
  <rect class="wall" x="10" y="78" width="60" height="42"/>
  <rect class="lit" x="16" y="88" width="48" height="27" rx="1"/>
  <path class="roof" d="M4 86l7-14h58l7 14z"/>
  <rect class="water" x="22" y="102" width="36" height="18" rx="2"/>
  <path class="line" d="M22 107h36"/>
}

view CooledHouse() {
  <rect class="wall" x="9" y="58" width="62" height="62"/>
  <path class="roof" d="M3 59l37-19 37 19z"/>
  for floor in 0..2 {
    <rect class="water" x="16" y={67 + floor * 26} width="16" height="18" rx="1"/>
    <rect class="dark" x="39" y={66 + floor * 26} width="26" height="20" rx="2"/>
    <path class="fan" d="M45 {76 + floor * 26}h14m-7-7v14"/>
  }
}

view Tower() {
  <rect class="wall" x="14" y="8" width="52" height="112"/>
  <path class="roof" d="M11 4h58v6H11z"/>
  for floor in 0..5 {
    <rect class="dark" x="21" y={18 + floor * 20} width="14" height="10" rx="1"/>
  }
  <rect class="dark" x="43" y="15" width="16" height="105"/>
  <rect class="lit car" x="45" y="101" width="12" height="17" rx="1"/>
}

view Bungalow() {
  <rect class="wall" x="9" y="86" width="62" height="34"/>
  <path class="roof" d="M2 87l16-20h44l16 20z"/>
  <Windows x={17} y={96} across={3} down={1}/>
}
