// Which of the desk's forms is open. Any part of the page can open one.
import ./request_form { RequestForm }
import ./settings_form { SettingsForm }
import ./visitor_forms { JoinForm, ReserveForm }

pub type Form = request(visitor: Int?) | join | reserve | settings

var current: Form? = none

pub fn open(form: Form) { @current = form }

fn close() { @current = none }

pub view OpenForm() {
  match @current {
    some(:request(visitor)) => <RequestForm first_choice={visitor} on.close={close()}/>
    some(:join) => <JoinForm on.close={close()}/>
    some(:reserve) => <ReserveForm on.close={close()}/>
    some(:settings) => <SettingsForm on.close={close()}/>
    none => {}
  }
}
