// The room around the wheel, with an example of each form on its wall.
import ./examples { example }
import ./forms { Form }
import ./portrait { Portrait }
import ./wheel { Wheel }

pub view Room() {
  <div class="room">
    for form in Form.all {
      <div class="ledge {form.name}"><Portrait class="picture" recipe={example(form)}/></div>
    }
    <Wheel/>
  </div>
}
