contract Mixed paper

# A load above a measure's last band is rejected.
contaminants  up to 1%   deduct 0%  grade clean
contaminants  up to 3%   deduct 2%  grade fair
contaminants  up to 5%   deduct 5%  grade dirty

moisture      up to 10%  deduct 0%  grade dry
moisture      up to 12%  deduct 2%  grade damp
moisture      up to 18%  deduct 8%  grade wet
