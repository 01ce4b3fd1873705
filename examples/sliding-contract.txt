contract Mixed paper, sliding
tolerance 1%

contaminants  up to 1%   deduct 0%        grade clean
contaminants  up to 5%   deduct 0% to 4%  grade fair

moisture      up to 10%  deduct 0%        grade dry
moisture      up to 12%  deduct 0% to 2%  grade damp
moisture      up to 18%  deduct 2% to 8%  grade wet
