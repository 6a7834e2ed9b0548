// A map of first-year calculus, for a lead who doesn't want to begin with an empty one.
import ../share/curriculum { Details, Lesson, QuickCheck, SkillName, Strand }

pub data StarterSkill { details: Details, builds_on: List<Text> }

fn skill(
  name: SkillName,
  strand: Strand,
  builds_on: List<Text>,
  quick_check: QuickCheck,
  lesson: Lesson,
) -> StarterSkill {
  StarterSkill { details: Details { name, strand, quick_check, lesson }, builds_on }
}

// Each skill comes after those that it builds on.
pub fn all() -> List<StarterSkill> {
  arithmetic() + algebra() + geometry() + functions() + trigonometry() + calculus()
}

fn arithmetic() -> List<StarterSkill> {
  [
    skill(
      "Fractions",
      :arithmetic,
      [],
      "What is 2/3 − 1/4? And (2/3) ÷ 4?",
      "Common denominators, dividing by a fraction, and fractions within fractions.",
    ),
    skill(
      "Negative numbers",
      :arithmetic,
      [],
      "What is 5 − (−3)? Is −3² the same as (−3)²?",
      "Subtracting a negative, signs of products, and where parentheses matter.",
    ),
  ]
}

fn algebra() -> List<StarterSkill> {
  [
    skill(
      "Expanding brackets",
      :algebra,
      ["Negative numbers"],
      "Expand (x + h)² − (x² − 3).",
      "Distributing a minus sign, and why (a + b)² isn't a² + b².",
    ),
    skill(
      "Linear equations",
      :algebra,
      ["Fractions", "Negative numbers"],
      "Solve 3y + xy = 6 for y.",
      "Collecting the unknown on one side, with letters as coefficients.",
    ),
    skill(
      "Exponent rules",
      :algebra,
      ["Fractions", "Negative numbers"],
      "Write 1/√x as a power of x.",
      "Negative and fractional powers, and moving between roots and powers.",
    ),
    skill(
      "Factoring",
      :algebra,
      ["Expanding brackets"],
      "Factor x² − 9 and 2x² + 5x − 3.",
      "Common factors, differences of squares, and trinomials.",
    ),
    skill(
      "Rational expressions",
      :algebra,
      ["Factoring", "Fractions"],
      "Simplify (x² − 4)/(x − 2).",
      "Canceling factors and not terms, and adding algebraic fractions.",
    ),
    skill(
      "Quadratic equations",
      :algebra,
      ["Factoring", "Linear equations"],
      "Solve 3x² = 12x.",
      "Setting a product to zero, the formula, and not losing a solution.",
    ),
  ]
}

fn geometry() -> List<StarterSkill> {
  [
    skill(
      "Similar triangles",
      :geometry,
      ["Fractions"],
      "A 2 m post casts a 3 m shadow. How long is a 5 m post's?",
      "Matching sides, and writing the proportion from a sketch.",
    ),
    skill(
      "Pythagorean theorem",
      :geometry,
      [],
      "A 13 ft ladder stands 5 ft from a wall. How high does it reach?",
      "Finding the right triangle in a story, and the distance formula.",
    ),
    skill(
      "Area and volume",
      :geometry,
      [],
      "What is the surface area of a closed cylinder?",
      "Boxes, cylinders, cones and spheres, built up from their nets.",
    ),
  ]
}

fn functions() -> List<StarterSkill> {
  [
    skill(
      "Function notation",
      :functions,
      ["Expanding brackets"],
      "If f(x) = x² + 1, what is f(a + h)?",
      "Inputs and outputs, and substituting a whole expression.",
    ),
    skill(
      "Slope and lines",
      :functions,
      ["Linear equations"],
      "Find the line through (2, 5) with slope −3.",
      "Slope as a rate of change, and the point-slope form.",
    ),
    skill(
      "Reading graphs",
      :functions,
      ["Function notation"],
      "Sketch y = (x − 2)² + 1. Where is it decreasing?",
      "The basic shapes, shifts, intercepts and asymptotes.",
    ),
    skill(
      "Composition",
      :functions,
      ["Function notation"],
      "Write √(3x + 1) as f(g(x)).",
      "Naming the inner and the outer function.",
    ),
    skill(
      "Logarithms",
      :functions,
      ["Exponent rules"],
      "Expand ln(x²/y), and solve eˣ = 5.",
      "Logarithms as exponents, and the three laws.",
    ),
  ]
}

fn trigonometry() -> List<StarterSkill> {
  [
    skill(
      "Right-triangle trig",
      :trigonometry,
      ["Similar triangles", "Pythagorean theorem"],
      "If sin θ = 3/5, what is tan θ?",
      "The three ratios, and finding one from another.",
    ),
    skill(
      "Unit circle",
      :trigonometry,
      ["Right-triangle trig"],
      "What is cos(2π/3)?",
      "Radians, the special angles, and the signs in each quadrant.",
    ),
    skill(
      "Trig identities",
      :trigonometry,
      ["Unit circle"],
      "Simplify (1 − cos²x)/sin x.",
      "The Pythagorean and double-angle identities.",
    ),
  ]
}

fn calculus() -> List<StarterSkill> {
  [
    skill(
      "Limits",
      :calculus,
      ["Rational expressions", "Reading graphs"],
      "What does (x² − 1)/(x − 1) approach as x → 1?",
      "Limits from graphs and tables, and resolving 0/0.",
    ),
    skill(
      "Derivative as a limit",
      :calculus,
      ["Limits", "Slope and lines"],
      "Differentiate x² from the definition.",
      "From secants to tangents, and the difference quotient.",
    ),
    skill(
      "Power rule",
      :calculus,
      ["Exponent rules"],
      "Differentiate 4/x³.",
      "Rewriting as powers before differentiating.",
    ),
    skill(
      "Product and quotient rules",
      :calculus,
      ["Power rule", "Rational expressions"],
      "Differentiate x/(x² + 1).",
      "Choosing the rule, and tidying the result.",
    ),
    skill(
      "Chain rule",
      :calculus,
      ["Power rule", "Composition"],
      "Differentiate (3x + 1)⁵.",
      "Working from the outside in, one layer at a time.",
    ),
    skill(
      "Trig derivatives",
      :calculus,
      ["Chain rule", "Trig identities"],
      "Differentiate sin²x.",
      "The six derivatives, and their values at the special angles.",
    ),
    skill(
      "Exp and log derivatives",
      :calculus,
      ["Chain rule", "Logarithms"],
      "Differentiate ln(5x²).",
      "Using the laws of logarithms before differentiating.",
    ),
    skill(
      "Related rates",
      :calculus,
      ["Chain rule", "Right-triangle trig", "Area and volume"],
      "A circle's radius grows by 2 cm/s. How fast does its area grow?",
      "Sketch, relate, differentiate, and only then substitute.",
    ),
    skill(
      "Optimization",
      :calculus,
      ["Power rule", "Quadratic equations", "Area and volume"],
      "What is the largest rectangle that 40 m of fence encloses?",
      "Reducing to one variable, and testing the critical points.",
    ),
    skill(
      "Definite integrals",
      :calculus,
      ["Power rule", "Reading graphs"],
      "Integrate x² from −1 to 2.",
      "Signed area, and evaluating at both ends.",
    ),
    skill(
      "Integration by substitution",
      :calculus,
      ["Definite integrals", "Chain rule"],
      "Integrate 2x(x² + 1)³.",
      "Spotting the inner function, and changing the limits.",
    ),
  ]
}
