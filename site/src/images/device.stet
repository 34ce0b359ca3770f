// What a device can be relied on to do with an image.

// A phone allows only so large a canvas.
pub const most_canvas_pixels = 2_000_000
