test "every projection is known by its name, with dashes or underscores" {
  for projection in Projection.all {
    expect Subject.read(projection.word()) == Subject { projection }
    expect Subject.read(projection.name) == Subject { projection }
  }
}
