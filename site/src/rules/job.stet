// The saucepans that the customer brings, one after another.
import ./stuff { Stuff }

// `holes` are numbered as `Vessel.spots` are.
pub data Job { recipe: List<(Stuff, Size)>, holes: List<Size> }

pub const jobs: List<Job> = [
  Job {
    recipe: [(:leek, 460), (:water, 120), (:beet, 320), (:saffron, 320), (:spinach, 240)],
    holes: [5, 14, 22, 27],
  },
  Job {
    recipe: [(:beet, 640), (:cabbage, 480), (:saffron, 200), (:water, 160)],
    holes: [4, 9, 13, 18, 25],
  },
  Job {
    recipe: [(:tomato, 620), (:saffron, 480), (:spinach, 260), (:water, 140), (:rivet, 4)],
    holes: [6, 10, 16, 16, 21, 28],
  },
  Job {
    recipe: [(:cabbage, 700), (:spinach, 380), (:leek, 300), (:beet, 160), (:barley, 30)],
    holes: [3, 7, 11, 15, 20, 23, 26],
  },
]
