// What each kind of load is called, and its icon.
import icons { Icon }
import ../rules/estate/load { Kind }

table kind_icon(kind: Kind) -> icons.Drawing {
  :pump     => icons.droplets
  :lights   => icons.lightbulb
  :gate     => icons.fence
  :homes    => icons.building_2
  :security => icons.cctv
  :clinic   => icons.cross
  :freezer  => icons.refrigerator
  :cooling  => icons.air_vent
  :lift     => icons.arrow_up_down
  :other    => icons.plug
}

pub table kind_label(kind: Kind) -> Str {
  :pump     => "Pump"
  :lights   => "Outdoor lights"
  :gate     => "Gate"
  :homes    => "Homes"
  :security => "Security"
  :clinic   => "Medical"
  :freezer  => "Fridge or freezer"
  :cooling  => "Air conditioning"
  :lift     => "Lift"
  :other    => "Something else"
}

pub view KindIcon(kind: Kind) { <Icon name={kind_icon(kind)}/> }
