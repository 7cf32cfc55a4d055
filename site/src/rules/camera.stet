// How a flower looks from the viewer's seat, and in the sun.
//
// A petal is flat, so wherever it has swung to, its picture is its outline on the flat sheet under
// one affine transform. That lets SVG draw the flower in the round without changing any path.
import vectors { Vec3, vec3 }
import ./layout { Crease }
import ./plane { Point, heading, point }
import ./pose { Pose }

// The flower is turned by `spin`, and seen from `tilt` radians short of straight above.
pub data Camera { spin: F64, tilt: F64 }

fn Camera.turned(self, at: Vec3<F64>) -> Vec3<F64> {
  flat = point(at.x, at.y).rotate(heading(@spin))
  vec3(flat.x, flat.y, at.z)
}

pub fn Camera.picture(self, at: Vec3<F64>) -> Point {
  turned = @turned(at)
  point(turned.x, turned.y * @tilt.cos() - turned.z * @tilt.sin())
}

// The sun is high up, to the left and behind.
const to_sun = vec3(-0.42, -0.28, 0.863)

// Where a point's shadow falls in the picture.
pub fn Camera.shadow(self, at: Vec3<F64>) -> Point {
  turned = @turned(at)
  fallen = turned - to_sun * (turned.z / to_sun.z)
  point(fallen.x, fallen.y * @tilt.cos())
}

pub fn Camera.sees_inner_face(self, pose: Pose, crease: Crease) -> Bool {
  @turned(pose.inner_normal(crease)).dot(vec3(0.0, @tilt.sin(), @tilt.cos())) > 0.0
}

// How dark the face that's in view is, from 0 to 1.
pub fn Camera.shade(self, pose: Pose, crease: Crease) -> F64 {
  facing = if @sees_inner_face(pose, crease) { 1.0 } else { -1.0 }
  (0.9 - facing * @turned(pose.inner_normal(crease)).dot(to_sun)).clamp(0.0, 1.0)
}
