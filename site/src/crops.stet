// Common crops, each with a picture and a usual number of parent plants. Any other can be typed in.
import icons { Icon }
import text_search
import unicode

table Family | color: Literal {
  legume     | "#9a5b34"
  fruit      | "#c2452d"
  vine       | "#b97d0c"
  leaf       | "#4f8a3a"
  root       | "#cf6a1c"
  grain      | "#a38a12"
  flower     | "#9550a6"
  other      | "#3d8577"
}

pub data Crop { name: Text, family: Family, usual_plants: Int }

// Crops that pollinate themselves need few parents, and those that cross need many.
const common_crops: List<Crop> = [
  Crop { name: "Bean", family: :legume, usual_plants: 20 },
  Crop { name: "Beet", family: :root, usual_plants: 80 },
  Crop { name: "Cabbage", family: :leaf, usual_plants: 80 },
  Crop { name: "Carrot", family: :root, usual_plants: 80 },
  Crop { name: "Corn", family: :grain, usual_plants: 200 },
  Crop { name: "Cucumber", family: :vine, usual_plants: 25 },
  Crop { name: "Kale", family: :leaf, usual_plants: 80 },
  Crop { name: "Lettuce", family: :leaf, usual_plants: 20 },
  Crop { name: "Melon", family: :vine, usual_plants: 25 },
  Crop { name: "Onion", family: :root, usual_plants: 80 },
  Crop { name: "Pea", family: :legume, usual_plants: 20 },
  Crop { name: "Pepper", family: :fruit, usual_plants: 25 },
  Crop { name: "Radish", family: :root, usual_plants: 80 },
  Crop { name: "Squash", family: :vine, usual_plants: 25 },
  Crop { name: "Sunflower", family: :flower, usual_plants: 80 },
  Crop { name: "Tomato", family: :fruit, usual_plants: 20 },
]

pub fn named(name: Str) -> Crop? {
  copy common_crops.first_where(crop => unicode.name_key(crop.name) == unicode.name_key(name))
}

pub fn names_like(typed: Str) -> List<Text> {
  common_crops.filter(crop => text_search.contains(crop.name, typed)).map(crop => crop.name)
}

pub fn color(crop: Str) -> Literal { (named(crop)?.family else Family.other).color }

pub view CropMark(crop: Str) {
  <span class="crop-mark" style.background-color={color(crop)}>
    match named(crop)?.family else Family.other {
      :legume => <Icon name={icons.bean}/>
      :fruit => <Icon name={icons.cherry}/>
      :vine => <Icon name={icons.leaf}/>
      :leaf => <Icon name={icons.leafy_green}/>
      :root => <Icon name={icons.carrot}/>
      :grain => <Icon name={icons.wheat}/>
      :flower => <Icon name={icons.flower}/>
      :other => <Icon name={icons.sprout}/>
    }
  </span>
}
