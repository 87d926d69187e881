// The fleet that the scenes about releases start from.
import ./areas
import ./harbor { Harbor, add_boat, area_id_of }
import ./records { Title }

// It has the Moray too. Ann has one boat for each owner, which is named after them. Kit is
// undecided, and the rest have agreed.
pub fn three_areas() -> Harbor {
  study = Harbor()
  Harbor { lead, ann, minch, clyde, .. } = study
  moray = lead.send(Server.areas.add("Moray"))
  study.join("Ivor", [(clyde, 8.0), (minch, 10.0), (moray, 4.0)])
  study.join("Zoe", [(clyde, 6.0)])
  study.join("Una", [(minch, 10.0)])
  study.join("Wyn", [(minch, 10.0)])
  study.join("Yves", [(moray, 7.0)])
  _ = add_boat(ann, "Kit's boat", "Kit", [(clyde, 5.0)])
  study
}

// Spring has Clyde + Moray and the Minch, which has since been blocked by Lin's yes.
pub fn after_spring(title: Title = "Spring") -> Harbor {
  study = three_areas()
  _ = study.publish(title, [[study.clyde, area_id_of(study.lead, "Moray")], [study.minch]])
  study.join("Lin", [(study.minch, 7.0)])
  study
}

// Mo and Nan join Lin, which is enough for Autumn to have the Minch. Wyn's catch then blocks it.
pub fn publish_autumn(study: Harbor) -> Text {
  study.join("Mo", [(study.minch, 3.0)])
  study.join("Nan", [(study.minch, 4.0)])
  expect study.blocks([study.minch]).is_empty() and study.offer([study.minch]).is_empty()
  id = study.publish("Autumn", [[study.minch]])
  study.set_catch("Wyn", study.minch, 11.0)
  id
}
