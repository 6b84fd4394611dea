expect band(0) == :true_shape
expect band(0.99) == :true_shape
expect band(1) == :slight
expect band(49.99) == :strong
expect band(180) == :severe
