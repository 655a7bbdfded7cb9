// How many units there are in each form.
import ./unit { Form, Unit }

pub type Tally { counts: [Size; 5] }

pub fn Tally.new(units: [Unit]) -> Tally {
  claim every form: Form { result.of(form) == units.count(unit => unit.form() == form) }
  claim result.total() == units.size

  var counts: [Size; 5] = [0; 5]
  for unit in units { counts[Int(unit.form())] += 1 }
  Tally { counts }
}

pub fn Tally.of(self, form: Form) -> Size { @counts[Int(form)] }

pub fn Tally.total(self) -> Int {
  Int(@of(:food)) + @of(:ammonia) + @of(:nitrite) + @of(:nitrate) + @of(:leaf)
}
