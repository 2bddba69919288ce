// A correction changes what its own button would do next, so a double click mustn't make two.
pub fn is_single(click: PointerEvent) -> Bool { click.click_count < 2 }
