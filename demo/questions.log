# How often each question was asked, and then the question.
120 term level
80 department term=2026-fall
45 residency level=doctoral
10 term department level
2 term department level residency
