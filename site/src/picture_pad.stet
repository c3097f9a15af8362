// Where a picture code is tapped. Others are watching, so a tap shows only as a dot.
import calls
import icons { Icon }
import ../../share/pictures { Picture, Pictures, code_size }

pub view PicturePad(on.finish: Pictures) {
  var tapped: List<Picture> = []

  // If the fourth tap's handler did this, the page would name that picture in any notice about it.
  task finish {
    run while @tapped.size == code_size

    await on.finish(Pictures.of(@tapped) else panic("that's a whole code")) catch error {
      @tapped = []
      if error.kind is not :uncertain { fail error }

      // The usual message would say "That was saved", even of a wrong try.
      fail calls.invalid("The answer was lost. If you're still being asked, try again.")
    }

    @tapped = []
  }

  <div class="pad">
    <p class="dots" role="status">
      for i in 0..code_size { <span class="dot" class.filled={i < @tapped.size}></span> }
      <span class="sr-only">"{@tapped.size} of {code_size} tapped"</span>
    </p>
    <div class="pictures" role="group" aria-label="Pictures">
      for picture in 1..=9 {
        <button
          type="button"
          class="plain picture-{picture}"
          aria-label={name_of(picture)}
          on.click={if @tapped.size < code_size { @tapped.push(picture) }}
        >
          <Icon name={drawing_of(picture)}/>
        </button>
      }
    </div>
  </div>
}

// This keeps its room while it's empty, so that the pictures stay where they are.
pub view WrongCode(is_shown: Bool) {
  <p class="wrong-code danger" role="alert">
    if is_shown {
      <Icon name={icons.circle_x}/> "Those weren't your pictures. Try again."
    }
  </p>
}

// People remember their codes by these, so each has to keep its number.
table name_of(picture: Picture) -> Str {
  1    => "Cat"
  2    => "Sun"
  3    => "Fish"
  4    => "Apple"
  5    => "Car"
  6    => "Tree"
  7    => "Rocket"
  8    => "Heart"
  else => "House"
}

fn drawing_of(picture: Picture) -> icons.Drawing {
  match picture {
    1 => icons.cat
    2 => icons.sun
    3 => icons.fish
    4 => icons.apple
    5 => icons.car
    6 => icons.tree_pine
    7 => icons.rocket
    8 => icons.heart
    else => icons.house
  }
}
