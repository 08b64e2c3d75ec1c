// The evidence behind the board's advice.
import ../desk
import ./chart { Chart }
import ./method_card { MethodCard }

pub view Overview() {
  if desk.stage is some(status) {
    <div class="methods">
      for i, finding in status.assessment.findings {
        <MethodCard finding={finding} outlook={status.outlooks[i]}/>
      }
    </div>
    <Chart status={status}/>
  }
}
