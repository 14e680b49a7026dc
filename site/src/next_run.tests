import test_tabs { BrowserTab, becomes_true, css, wait }
import ./testing/opening { open_page }
import ./testing/reading { pressed_buttons, rows, this_run }
import ./testing/working { choose }

with test_tabs

const gas_field = "Next gas"
const flask_field = "Next flask (K)"

fn choices(tab: BrowserTab) -> (Text, Text) { (tab.value(gas_field), tab.value(flask_field)) }

test "a visit opens on gas 7, and each new run takes the next number unless she chooses another" {
  set_time_limit(5m)
  tab = open_page()
  expect this_run(tab) == "Gas 7 Flask 2 K 0 s" and choices(tab) == ("8", "2")
  wait(3s)
  expect this_run(tab) == "Gas 7 Flask 2 K 3 s"
  tab.click("New run")
  expect this_run(tab) == "Gas 8 Flask 2 K 0 s"

  // Pressing the button is enough to enter what she has typed.
  tab.type(gas_field, "500")
  for expected in ["Gas 500 Flask 2 K 0 s", "Gas 501 Flask 2 K 0 s"] {
    tab.click("New run")
    expect this_run(tab) == expected
  }
}

test "a flask at 298 K leaves this run alone, and bankrupts the next" {
  set_time_limit(10m)
  tab = open_page()
  wait(1s)
  choose(tab, flask_field, "298")
  choose(tab, gas_field, "7")
  wait(163s)
  expect tab.has_text(css(".toast"), "Rang the bell in 163 seconds, with 1,388 wasted.")
  expect this_run(tab) == "Gas 7 Flask 7 K 163 s"

  wait(7500ms)
  expect this_run(tab) == "Gas 7 Flask 298 K 0 s" and choices(tab) == ("8", "298")
  expect tab.texts(css(".balance div"))[4..] == ["Waste heat 0", "All the energy 42,000"]
  expect tab.texts(css(".flask small")) == ["207 to clear a slot"]

  wait(40s)
  expect tab.has_text(css(".toast"), "Went bankrupt in 37 seconds, with 207 wasted.")
}

test "any other gas or temperature is refused with a reason, and changes nothing" {
  set_time_limit(5m)
  tab = open_page()
  choose(tab, gas_field, "12")
  for (field, reason, wrong) in [
    (gas_field, "whole numbers, 1 to 9,999", ["0", "10000", "10,000", "7.5", "-7", "seven"]),
    (flask_field, "whole kelvins, 2 to 300", ["1", "301", "2.5", "0", "-4", ""]),
  ] {
    for typed in wrong {
      choose(tab, flask_field, "40")
      expect not tab.has_text(css(".next-run"), "Refused")
      choose(tab, field, typed)
      expect tab.has_text(css(".refusal"), reason) and choices(tab) == ("12", "40")
    }
  }

  tab.click("New run")
  expect this_run(tab) == "Gas 12 Flask 40 K 0 s"
}

test "a gas may have spaces around it and a comma for its thousands, and outlasts two refusals" {
  set_time_limit(5m)
  tab = open_page()
  choose(tab, gas_field, " 1,000 ")
  expect choices(tab) == ("1000", "2")
  choose(tab, gas_field, "1,00")
  expect tab.texts(css(".refusal")) == ["Refused: gases are whole numbers, 1 to 9,999."]
  choose(tab, flask_field, "301")
  expect tab.texts(css(".refusal")) == ["Refused: flasks start at whole kelvins, 2 to 300."]
  tab.click("New run")
  expect this_run(tab) == "Gas 1000 Flask 2 K 0 s"
}

test "gas 9,999 rings in 144 seconds, and gas 1 follows it" {
  set_time_limit(10m)
  tab = open_page()
  choose(tab, gas_field, "9,999")
  tab.click("New run")
  wait(146s)
  expect tab.has_text(css(".toast"), "Rang the bell in 144 seconds, with 1,028 wasted.")
  wait(7s)
  expect this_run(tab) == "Gas 1 Flask 2 K 0 s"
  tab.click("Logbook")
  expect rows(tab) == ["1 9999 2 K 380 540 50% None Rang the bell 144 372 1028"]
}

test "a run that starts while she's typing doesn't take away what she has typed" {
  set_time_limit(5m)
  tab = open_page()
  choose(tab, flask_field, "298")
  choose(tab, gas_field, "7")
  tab.click("New run")
  tab.type(gas_field, "12")
  wait(47s)
  expect this_run(tab).starts_with("Gas 8 ")
  tab.press("3")
  tab.click("New run")
  expect this_run(tab) == "Gas 123 Flask 298 K 0 s"
}

test "letters that she types in a field don't work the doors" {
  set_time_limit(5m)
  tab = open_page()
  tab.type(gas_field, "a p")
  expect pressed_buttons(tab) == ["Keeper", "Normal"]
}

test "until she enters what she has typed, the page says that it isn't chosen yet" {
  set_time_limit(5m)
  tab = open_page()
  tab.type(flask_field, each("298", "2"))
  expect tab.texts(css(".note")) == ["Press Enter to choose it."]
  tab.press(each("enter", "tab"))
  expect not tab.has_text(css(".next-run"), "Press Enter")
}

test "a field that keeps the focus follows the runs, and takes the same gas again" {
  set_time_limit(10m)
  tab = open_page()
  tab.click("Fast")
  choose(tab, gas_field, "8")
  expect becomes_true(60s, () => this_run(tab).starts_with("Gas 8 "))
  expect tab.is_focused(gas_field) and choices(tab) == ("9", "2")

  choose(tab, gas_field, "8")
  tab.click("New run")
  expect this_run(tab) == "Gas 8 Flask 2 K 0 s" and choices(tab) == ("9", "2")
}

test "a refusal goes after ten real seconds, at any pace" {
  set_time_limit(5m)
  tab = open_page()
  tab.click(each("Normal", "Fast", "Pause"))
  tab.type(gas_field, "0")
  tab.click("New run")
  expect this_run(tab) == "Gas 8 Flask 2 K 0 s" and choices(tab) == ("9", "2")
  wait(5s)
  expect tab.has_text(css(".next-run"), "Refused")
  wait(6s)
  expect not tab.has_text(css(".next-run"), "Refused")
}

test "the gas that was there, typed again as a run starts, is chosen however she enters it" {
  set_time_limit(5m)
  tab = open_page()
  tab.type(gas_field, "8")
  tab.fire_event("New run", "click")
  tab.press(each("enter", "shift+enter", "tab"))
  expect choices(tab) == ("8", "2") and not tab.has_text(css(".next-run"), "Press Enter")
  tab.click("New run")
  expect this_run(tab) == "Gas 8 Flask 2 K 0 s"
}

type Field = gas | flask
type Typed = what_it_shows | eight | padded_nine | zero
type Step = type_in(Field, Typed) | enter(is_shifted: Bool) | leave | run_starts | wait_five_seconds

// What README.md says that the fields should do.
data Model {
  gas: Int = 8,
  flask: Int = 2,
  focus: Field? = none,
  unentered: Text? = none,
  refusal_seconds: Int = 0,
}

fn Model.enter(edit self) {
  text = @unentered.take() else return
  number = text.to_int() else panic("only digits are typed")
  if number == 0 {
    @refusal_seconds = 10
  } else if @focus == Field.gas {
    @gas = number
  } else {
    @flask = number
  }
}

fn Model.shown(self, field: Field) -> Text {
  if @focus == field and @unentered is some(text) { return text }
  if field == :gas { "{@gas}" } else { "{@flask}" }
}

test "whatever she types and enters, the fields show what the next run gets" (steps: [Step; 12]) {
  set_time_limit(10m)
  tab = open_page()
  tab.click("Pause")
  var model = Model {}
  for step in steps {
    match step {
      :type_in(field, typed) => {
        if model.focus != field { model.enter() }
        text: Text = match typed {
          :what_it_shows => model.shown(field)
          :eight => "8"
          :padded_nine => "09"
          :zero => "0"
        }

        tab.type(if field == :gas { gas_field } else { flask_field }, text)
        model = Model { ..model, focus: field, unentered: text, refusal_seconds: 0 }
      }
      :enter(is_shifted) => if model.focus is not none {
        tab.press(if is_shifted { "shift+enter" } else { "enter" })
        model.enter()
      }
      :leave => {
        tab.focus("Help")
        model.enter()
        model.focus = none
      }
      :run_starts => {
        // This leaves the focus where it is, as a run that starts by itself does.
        tab.fire_event("New run", "click")
        expect this_run(tab) == "Gas {model.gas} Flask {model.flask} K 0 s"
        model.gas += 1
      }
      :wait_five_seconds => {
        wait(5s)
        model.refusal_seconds -= 5
      }
    }

    expect choices(tab) == (model.shown(:gas), model.shown(:flask))
    expect tab.has_text(css(".next-run"), "Refused") == (model.refusal_seconds > 0)
    expect tab.has_text(css(".next-run"), "Press Enter") == (model.unentered is not none)
  }
}
