// Which of the desk's forms is open. Any part of the page can open one.
import ./desk
import ./edit_form { EditForm }
import ./help { Help }
import ./move_form { MoveForm }
import ./request_form { RequestForm }
import ./schedule { Visitor }
import ./service_form { Service, ServiceForm }
import ./settings_form { SettingsForm }
import ./visitor_forms { JoinForm, ReserveForm }

pub type Form =
  | request(visitor: Int?)
  | join
  | reserve
  | correct(Visitor)
  | move(visitor: Int, start: Int)
  | service(Service, computer: Size)
  | settings
  | help

var current: Form? = none

pub fn can_open(form: Form) -> Bool {
  match form {
    :request(_) => not desk.room.sessions_that_may_ask().is_empty()
    :join | :reserve => not desk.room.is_closed()
    :correct(_) | :move(_, _) | :service(_, _) | :settings | :help => true
  }
}

pub fn open(form: Form) {
  if can_open(form) { @current = form }
}

fn close() { @current = none }

pub view OpenForm() {
  match @current {
    some(:request(visitor)) => <RequestForm first_choice={visitor} on.close={close()}/>
    some(:join) => <JoinForm on.close={close()}/>
    some(:reserve) => <ReserveForm on.close={close()}/>
    some(:correct(visitor)) => <EditForm visitor={visitor} on.close={close()}/>
    some(:move(visitor, start)) => <MoveForm visitor={visitor} start={start} on.close={close()}/>
    some(:service(service, computer)) => <ServiceForm
      service={service}
      computer={computer}
      on.close={close()}
    />
    some(:settings) => <SettingsForm on.close={close()}/>
    some(:help) => <Help on.close={close()}/>
    none => {}
  }
}
