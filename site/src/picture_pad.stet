// Where a picture code is tapped. Others are watching, so a tap shows only as a dot.
import icons { Icon }
import ../../share/pictures { Picture, Pictures, code_size }

pub view PicturePad(on.finish: Pictures) {
  var tapped: List<Picture> = []

  fn tap(picture: Picture) {
    if @tapped.size == code_size { return }  // The code is on its way.
    @tapped.push(picture)
    code = Pictures.of(@tapped) else return
    await on.finish(code) catch error {
      @tapped = []
      fail error
    }

    @tapped = []
  }

  <div class="pad">
    <p class="dots" role="status">
      for i in 0..code_size { <span class="dot" class.filled={i < @tapped.size}></span> }
      <span class="sr-only">"{@tapped.size} of {code_size} tapped"</span>
    </p>
    <div class="pictures" role="group" aria-label="Pictures">
      for picture in Picture.all {
        <button
          type="button"
          class="plain picture-{picture.name}"
          aria-label={picture.label}
          on.click={await tap(picture)}
        >
          <Icon name={drawing_of(picture)}/>
        </button>
      }
    </div>
  </div>
}

fn drawing_of(picture: Picture) -> icons.Drawing {
  match picture {
    :cat => icons.cat
    :sun => icons.sun
    :fish => icons.fish
    :apple => icons.apple
    :car => icons.car
    :tree => icons.tree_pine
    :rocket => icons.rocket
    :heart => icons.heart
    :house => icons.house
  }
}
