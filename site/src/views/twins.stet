// An older save may have two models or two looks whose names read alike.
import ../rules/names { twins_among }
import ../rules/show { Show }

pub view TwinWarnings(show: Show) {
  for (name, count) in twins_among(show.models.map(model => model.name)) key name {
    <p class="alert danger twins">
      "{count} models are named {name}. Rename or remove one under Models, or she may be given looks with no time to change."
    </p>
  }
  for (name, count) in twins_among(show.looks.map(look => look.name)) key name {
    <p class="alert danger twins">
      "{count} looks are named {name}. Rename or remove one under Running order."
    </p>
  }
}
