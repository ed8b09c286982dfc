// An invented show, for a first visit.
import ./plan { Plan }
import ./planner { replan }
import ./queue { fitting_queue }
import ./sheet
import ./show { Show, Verdict }
import ./tape
import ./wardrobe { Design }

const models = """
  Name,Height,Bust,Waist,Hips,Call
  Awa Diallo,181,81,60,89,18:00
  Inès Moreau,176,83,61,88,18:00
  Mei Tanaka,173,78,57,85,18:00
  Freja Lund,183,84,63,92,18:30
  Zuri Okafor,179,86,64,94,18:30
  Lucía Vega,175,88,66,95,18:30
  Noor Haddad,177,82,60,90,19:00
  Katya Orlova,180,79,58,86,19:00
  Priya Nair,174,84,62,91,19:00
  Maud Lefèvre,178,92,72,101,19:30
  Sun-hee Park,177,79,59,87,19:30
  Bianca Rossi,176,86,63,90,19:30
  Nyla Deng,185,80,60,88,20:00
  Saskia Visser,182,87,66,95,20:00
  Camille Roy,172,81,61,87,20:00
  Thandi Moyo,177,98,78,108,20:30
  Olga Novak,179,83,62,91,20:30
  Yara Costa,175,90,69,99,20:30
  """

const looks = """
  Ivory cashmere coat,180,84,63,91
  Ivory crêpe suit,178,82,60,88
  Camel wrap coat,178,90,70,98
  Camel jersey column,177,87,65,93
  Gray flannel suit,182,86,64,95
  Gray felt cape,178,84,62,90
  Ivory poplin dress,174,80,59,88
  Gray pinstripe jumpsuit,184,82,60,90
  Navy officer coat,181,82,62,90
  Blue chambray dress,176,95,75,104
  Navy twill jumpsuit,175,85,64,91
  Blue mohair cape,175,84,62,90
  Navy satin column,180,80,57,86
  Blue organza gown,179,83,60,92
  Green loden coat,176,88,68,96
  Green velvet suit,176,92,70,100
  Green taffeta dress,173,82,60,88
  Gold brocade suit,178,80,60,87
  Gold lamé column,182,84,62,90
  Orange faille cape,181,84,62,90
  Orange pleated dress,177,86,65,94
  Red cady jumpsuit,178,83,61,91
  Red silk gown,177,99,77,108
  Red bouclé coat,174,82,62,89
  Wine leather suit,180,87,65,93
  Wine georgette dress,175,89,67,97
  Pink duchesse gown,174,79,56,86
  Pink feather cape,177,84,62,90
  Pink slip column,176,84,61,89
  Violet chiffon dress,180,81,59,88
  Violet moiré suit,174,85,63,92
  Violet tulle gown,184,85,64,94
  Black smoking suit,183,81,61,89
  Black lace dress,176,91,71,100
  Black sequin jumpsuit,177,80,58,87
  Black opera coat,179,86,66,94
  Black velvet column,178,85,63,92
  Gold beaded cape,180,84,62,90
  Black corset gown,178,82,59,90
  Ivory bridal gown,183,81,59,89
  """

// The show before any fitting, once everyone has come. Its last two gowns have to be laced.
pub fn sample_show() -> Show {
  var show = Show("Maison Aubépine, Autumn–Winter")
  sheet.add_models(edit show, rows_of(models))
  for id in show.models.map(model => model.id) { show.set_whereabouts(id, :here) }
  sheet.add_looks(edit show, rows_of(looks))
  for look in copy show.looks[show.looks.size - 2..] {
    show.update_look(look.id, Design { ..look.design(), extra_seconds: 120 })
  }

  show
}

fn rows_of(text: Str) -> List<sheet.Row> {
  sheet.read_rows(text, with_calls: true) catch _ { panic("the sample's rows are well formed") }
}

// The same show with its first fittings done, so that every part of the page has something on it.
pub fn sample_evening() -> Plan {
  var show = sample_show()
  var plan = replan(Plan(show, []), show)
  for number in 1..=16 {
    next = fitting_queue(plan)[0]
    model = show.model(next.pairing.model) else panic("the queue only has the show's models")
    alteration = tape.guess_alteration(show.looks[next.position], model)
    verdict: Verdict = if number % 5 == 0 {
      :no
    } else if alteration.work.is_empty() {
      :fits
    } else {
      :alter(alteration)
    }

    show.record(next.pairing, verdict)
    plan = replan(plan, show)
  }

  plan
}
