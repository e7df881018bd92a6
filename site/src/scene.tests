import ./fixtures { piloted }

test "a picture that's saved before the stars have lit has them all lit" {
  scene = piloted(1)
  expect scene.share_lit() == 0.0 and scene.fully_lit().share_lit() == 1.0
}
