// The register of notices.
import icons { Icon }
import ../../src/account
import ./layout { Shell }
import ./notice_forms { NewNoticeDialog }

view NoticesScreen() at "/notices" in Shell {
  live me = await Server.account.me()
  var is_adding = false

  <title>"Notices"</title>
  <header>
    <hgroup><h1>"Notices"</h1><p>"Every temporary notice in the book."</p></hgroup>
    if @me.may_keep_book {
      <button class="primary" on.click={@is_adding = true}>
        <Icon name={icons.plus}/>"New notice"
      </button>
    }
  </header>
  if @is_adding {
    <NewNoticeDialog today={@me.today} on.close={@is_adding = false}/>
  }
}
