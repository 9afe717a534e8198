import icons { Icon }
import ../../share/kinds { Kind }

pub view KindIcon(kind: Kind) {
  match kind {
    :skiing => <Icon name={icons.mountain_snow}/>
    :milestone => <Icon name={icons.star}/>
    :lift => <Icon name={icons.cable_car}/>
    :game => <Icon name={icons.party_popper}/>
    :rest => <Icon name={icons.coffee}/>
  }
}
