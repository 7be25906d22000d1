import icons { Icon }
import ../../share/areas { Area }

pub view AreaIcon(area: Area) { <Icon name={drawing(area)}/> }

table drawing(area: Area) -> icons.Drawing {
  :sleep   => icons.moon
  :display => icons.monitor
  :network => icons.wifi
  :sound   => icons.volume_2
  :input   => icons.keyboard
  :power   => icons.battery_charging
  :other   => icons.laptop
}
