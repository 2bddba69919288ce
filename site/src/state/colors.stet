// How the points are colored.
import ../picture/shading
import ./parcel

pub live heights = shading.heights_of(parcel.scan)
pub live of_points = shading.by_height(@heights)
