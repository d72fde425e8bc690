// The bytes that the overlays should have. These share no constant with the package.
import thermal { Overlay }

pub const clear: [u8; 4] = [0, 0, 0, 0]
pub const blue: [u8; 4] = [32, 144, 255, 96]
pub const amber: [u8; 4] = [255, 176, 0, 192]
pub const red: [u8; 4] = [224, 32, 32, 224]
pub const magenta: [u8; 4] = [255, 0, 255, 255]
pub const gray: [u8; 4] = [128, 128, 128, 255]

pub fn color_at(overlay: Overlay, at: Int) -> [u8; 4] {
  [
    overlay.rgba[4 * at],
    overlay.rgba[4 * at + 1],
    overlay.rgba[4 * at + 2],
    overlay.rgba[4 * at + 3],
  ]
}
