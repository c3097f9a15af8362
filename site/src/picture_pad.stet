// Where a picture code is tapped. Others are watching, so a tap shows only as a dot.
import calls
import icons { Icon }
import ../../share/pictures { Picture, Pictures, code_size }

pub view PicturePad(on.finish: Pictures) {
  var tapped: List<Picture> = []

  // If the fourth tap's handler did this, the page would name that picture in any notice about it.
  task finish {
    run while @tapped.size == code_size

    await on.finish(Pictures.of(@tapped) else panic("that's a whole code")) catch error {
      @tapped = []
      if error.kind is not :uncertain { fail error }

      // The usual message would say "That was saved", even of a wrong try.
      fail calls.invalid("The answer was lost. If you're still being asked, try again.")
    }

    @tapped = []
  }

  <div class="pad">
    <p class="dots" role="status">
      for i in 0..code_size { <span class="dot" class.filled={i < @tapped.size}></span> }
      <span class="sr-only">"{@tapped.size} of {code_size} tapped"</span>
    </p>
    <div class="pictures" role="group" aria-label="Pictures">
      for picture in Picture.all {
        <button
          type="button"
          class="plain picture-{picture.name}"
          aria-label={picture.label}
          on.click={if @tapped.size < code_size { @tapped.push(picture) }}
        >
          <Icon name={drawing_of(picture)}/>
        </button>
      }
    </div>
  </div>
}

// This keeps its room while it's empty, so that the pictures stay where they are.
pub view WrongCode(is_shown: Bool) {
  <p class="wrong-code danger" role="alert">
    if is_shown {
      <Icon name={icons.circle_x}/> "Those weren't your pictures. Try again."
    }
  </p>
}

fn drawing_of(picture: Picture) -> icons.Drawing {
  match picture {
    :cat => icons.cat
    :sun => icons.sun
    :fish => icons.fish
    :apple => icons.apple
    :car => icons.car
    :tree => icons.tree_pine
    :rocket => icons.rocket
    :heart => icons.heart
    :house => icons.house
  }
}
