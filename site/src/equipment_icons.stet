import icons { Icon }
import ./schedule { Equipment }

pub view EquipmentIcons(equipment: Equipment) {
  if equipment.scanner {
    <span class="equipment" role="img" aria-label="Scanner" data-tip="Scanner">
      <Icon name={icons.scan_text}/>
    </span>
  }
  if equipment.adjustable_desk {
    <span class="equipment" role="img" aria-label="Adjustable desk" data-tip="Adjustable desk">
      <Icon name={icons.arrow_up_down}/>
    </span>
  }
}
