// The mouse and the fingers, for the page tests.
import test_tabs { BoundingBox, BrowserTab, css }
import ./picture/sizes { picture_width }
import ./rules/vector { Vector }

// A Vector is a place on the wall in centimeters, as it is in the program.
pub fn cm(x: F64, y: F64) -> Vector { Vector { x, y } }

// A Pixel is a place on the page, however far that has been scrolled.
pub data Pixel { x: F64 = 0.0, y: F64 = 0.0 }
pub Pixel is vector

// A pointer can go to either. A step that names the picture may scroll to it, so a test of
// scrolling goes by pixels.
pub trait Place { in_element(self) -> (Text, F64, F64) }

pub Vector is Place {
  fn in_element(self) -> (Text, F64, F64) { (css(".stage"), @x, @y) }
}

pub Pixel is Place {
  fn in_element(self) -> (Text, F64, F64) { (css("html"), @x, @y) }
}

pub type Pointer = mouse | finger(number: Int)

pub const mouse = Pointer.mouse
pub const finger = Pointer.finger(1)
pub const second_finger = Pointer.finger(2)

pub fn Pointer.press(self, tab: BrowserTab, place: any Place) {
  (element, x, y) = place.in_element()
  match self {
    :mouse => {
      tab.point_at(element, x, y)
      tab.pointer_down()
    }
    :finger(number) => tab.finger_down(element, x, y, finger: number)
  }
}

pub fn Pointer.move(self, tab: BrowserTab, place: any Place) {
  (element, x, y) = place.in_element()
  match self {
    :mouse => tab.point_at(element, x, y)
    :finger(number) => tab.finger_move(element, x, y, finger: number)
  }
}

pub fn Pointer.lift(self, tab: BrowserTab) {
  match self {
    :mouse => tab.pointer_up()
    :finger(number) => tab.finger_up(finger: number)
  }
}

pub fn Pointer.tap(self, tab: BrowserTab, place: any Place) {
  @press(tab, place)
  @lift(tab)
}

// The pointer is still down afterward.
pub fn Pointer.start_drag<P: Place>(self, tab: BrowserTab, from: P, to: P) {
  @press(tab, from)
  @move(tab, to)
}

pub fn Pointer.drag<P: Place>(self, tab: BrowserTab, from: P, to: P) {
  @start_drag(tab, from, to)
  @lift(tab)
}

pub fn pixel_of(tab: BrowserTab, place: Vector) -> Pixel {
  pixel_in(tab, tab.bounding_box(css(".stage")), across: 0.0, down: 0.0) + in_pixels(tab, place)
}

// The pixel that's these shares of the way across a box and down it.
pub fn pixel_in(tab: BrowserTab, box: BoundingBox, across: F64 = 0.5, down: F64 = 0.5) -> Pixel {
  Pixel { x: box.x + box.width * across, y: box.y + scrolled(tab) + box.height * down }
}

// How far on the page a way across the wall is.
pub fn in_pixels(tab: BrowserTab, way: Vector) -> Pixel {
  Pixel { x: way.x, y: way.y } * (tab.bounding_box(css(".stage")).width / picture_width)
}

// How many pixels of the page are above the window.
pub fn scrolled(tab: BrowserTab) -> F64 { -tab.bounding_box(css("html")).y }

pub fn scroll_to(tab: BrowserTab, pixels: F64) {
  tab.hover(css(".stage"))
  tab.scroll_by(css(".stage"), 0.0, pixels - scrolled(tab))
}
