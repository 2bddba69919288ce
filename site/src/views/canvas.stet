// A canvas of laser points, which fills the element round it.
import browser
import ../picture/paint { Angle, Dots }
import ../picture/viewport { Frame }
import ../state/colors
import ../state/parcel

pub view PointCanvas(frame: Frame, angle: Angle, on.resize: (F64, F64)) {
  var canvas: HTMLCanvasElement? = none

  fn watch(element: HTMLCanvasElement) {
    @canvas = element
    observer = ResizeObserver(_ => {
      box = element.get_bounding_client_rect()
      if box.width >= 1.0 and box.height >= 1.0 { on.resize((box.width, box.height)) }
    })

    observer.observe(element)
  }

  task repaint {
    restart on frame, @canvas, colors.of_points

    draw(@canvas else return, frame, angle)
  }

  <canvas class="fill" aria-hidden="true" on.mount={watch(element)}></canvas>
}

fn draw(canvas: HTMLCanvasElement, frame: Frame, angle: Angle) {
  pen = canvas.get_context("2d") else return
  dots = Dots { cloud: parcel.scan.cloud, heights: colors.heights, colors: colors.of_points }
  picture = paint.paint(dots, frame, angle, window.device_pixel_ratio.clamp(1.0, 2.0))
  if canvas.width != picture.width { canvas.width = picture.width }
  if canvas.height != picture.height { canvas.height = picture.height }
  image = pen.create_image_data(picture.width, picture.height)
  image.data.update(bytes => bytes.copy_from(picture.pixels))
  pen.put_image_data(image, 0, 0)
}
