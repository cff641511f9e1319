// How to reach a contact.
import icons { Icon }
import ../../src/cards { ReachCard }

pub view ReachLinks(reach: ReachCard) {
  <ul class="reach">
    if not reach.phone.is_blank() {
      <li>
        <Icon name={icons.phone}/>
        if Href.tel(reach.phone) is some(link) {
          <a href={link}>{reach.phone}</a>
        } else {
          {reach.phone}
        }
      </li>
    }
    if reach.email is some(address) {
      <li><Icon name={icons.mail}/><a href="mailto:{address}">"{address}"</a></li>
    }
    if not reach.hints.is_blank() {
      <li class="muted"><Icon name={icons.info}/>{reach.hints}</li>
    }
  </ul>
}
