// The ledger's page, which stands beside the picture.
import ./advice { advice }
import ./desk
import ./rules/accounts { Accounts }
import ./rules/run { Run }
import ./session

pub view Book(children: view()) {
  <aside class="book">
    <hgroup>
      <h1>"The Doorkeeper’s Ledger"</h1>
      <p>"Lift the weight to the bell before the flask fills."</p>
    </hgroup>
    <Progress run={session.run}/>
    <Balance accounts={Accounts.of(session.run.lab)}/>
    <p class="advice">{advice(session.run.lab, desk.controls)}</p>
    children()
  </aside>
}

view Progress(run: Run) {
  <p class="this-run">
    <span>"Gas " <b>"{run.setup.gas}"</b></span> " "
    <span>"Flask " <b>"{run.lab.ledger.flask_kelvin()} K"</b></span> " "
    <span><b>"{run.figures().seconds}"</b> " s"</span>
  </p>
}

view Balance(accounts: Accounts) {
  <dl class="balance" aria-label="Where the energy is">
    <Entry name="Left room" amount={accounts.left_room} class="cold"/>
    <Entry name="Airlock" amount={accounts.chamber}/>
    <Entry name="Right room" amount={accounts.right_room} class="hot"/>
    <Entry name="Weight" amount={accounts.weight} class="work"/>
    <Entry name="Waste heat" amount={accounts.waste} class="waste"/>
    <Entry name="All the energy" amount={accounts.total()} class="total"/>
  </dl>
}

view Entry(name: Str, amount: Int, ...div) {
  <div ...><dt>{name}</dt> " " <dd>{amount.with_commas()}</dd></div>
}
