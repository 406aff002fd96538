200 1000 1.468
3.175 3.443 3.470 3.471 3.471 0.919 0.130 -0.011 -0.028 -0.035 -0.036 -0.042
-0.048 -0.050 -0.060 -0.060 -0.064 -0.069 -0.071 -0.078 -0.075 -0.083 -0.090 -0.090
-0.095 -0.103 -0.101 -0.114 -0.112 -0.117 -0.120 -0.127 -0.132 -0.139 -0.141 -0.143
-0.142 -0.146 -0.156 -0.167 -0.162 -0.165 -0.178 -0.178 -0.179 -0.183 -0.186 -0.188
-0.194 -0.202 -0.198 -0.210 -0.215 -0.217 -0.224 -0.227 -0.226 -0.230 -0.233 -0.239
-0.244 -0.249 -0.252 -0.257 -0.257 -0.265 -0.267 -0.272 -0.278 -0.283 -0.282 -0.291
-0.288 -0.300 -0.306 -0.305 -0.307 -0.311 -0.320 -0.320 -0.325 -0.329 -0.337 -0.340
-0.340 -0.341 -0.352 -0.357 -0.359 -0.363 -0.366 -0.368 -0.377 -0.374 -0.384 -0.389
-0.390 -0.397 -0.396 -0.405 -0.410 -0.411 -0.415 -0.415 -0.425 -0.431 -0.430 -0.433
-0.449 -0.444 -0.447 -0.451 -0.457 -0.459 -0.466 -0.466 -0.467 -0.475 -0.481 -0.480
-0.488 -0.496 -0.497 -0.504 -0.504 -0.507 -0.511 -0.519 -0.522 -0.527 -0.525 -0.532
-0.535 -0.541 -0.546 -0.545 -0.560 -0.557 -0.563 -0.563 -0.571 -0.573 -0.582 -0.584
-0.581 -0.590 -0.595 -0.596 -0.606 -0.608 -0.613 -0.614 -0.621 -0.652 -0.674 -0.706
-0.735 -0.755 -0.766 -0.772 -0.773 -0.777 -0.782 -0.781 -0.790 -0.799 -0.795 -0.801
-0.804 -0.809 -0.813 -0.815 -0.820 -0.825 -0.829 -0.836 -0.836 -0.840 -0.847 -0.852
-0.856 -0.859 -0.857 -0.870 -0.869 -0.877 -0.879 -0.885 -0.888 -0.892 -0.894 -0.898
-0.907 -0.908 -0.915 -0.918 -0.922 -0.924 -0.930 -0.935 -0.931 -0.941 -0.943 -0.955
-0.950 -0.955 -0.963 -0.968 -0.969 -0.969 -0.973 -0.980 -0.984 -0.989 -0.996 -0.999
-0.999 -0.997 -1.008 -1.014 -1.016 -1.021 -1.029 -1.036 -1.031 -1.037 -1.041 -1.042
-1.049 -1.057 -1.057 -1.063 -1.065 -1.072 -1.078 -1.078 -1.084 -1.088 -1.091 -1.094
-1.096 -1.110 -1.107 -1.114 -1.112 -1.116 -1.132 -1.128 -1.130 -1.139 -1.143 -1.145
-1.152 -1.154 -1.156 -1.165 -1.166 -1.167 -1.178 -1.176 -1.178 -1.184 -1.190 -1.194
-1.200 -1.202 -1.208 -1.215 -1.218 -1.214 -1.227 -1.229 -1.233 -1.237 -1.234 -1.240
-1.245 -1.252 -1.257 -1.261 -1.261 -1.268 -1.276 -1.278 -1.280 -1.291 -1.289 -1.293
-1.295 -1.298 -1.299 -1.311 -1.317 -1.314 -1.322 -1.325 -1.328 -1.330 -1.335 -1.339
-1.347 -1.342 -1.355 -1.361 -1.361 -1.366 -1.366 -1.369 -1.379 -1.383 -1.382 -1.393
-1.393 -1.398 -1.399 -1.407 -1.410 -1.419 -1.418 3.049 3.285 3.296 3.293 3.279
-0.061 -1.536 -1.847 -1.900 -1.909 -1.919 -1.916 -1.920 -1.926 -1.936 -1.938 -1.938
-1.941 -1.943 -1.947 -1.951 -1.955 -1.961 -1.966 -1.970 -1.974 -1.982 -1.985 -1.988
-1.997 -1.996 -1.992 -2.005 -2.010 -2.012 -2.017 -2.017 -2.027 -2.029 -2.033 -2.035
-2.035 -2.041 -2.047 -2.051 -2.062 -2.057 -2.066 -2.072 -2.072 -2.078 -2.080 -2.082
-2.089 -2.089 -2.095 -2.102 -2.105 -2.110 -2.112 -2.119 -2.124 -2.121 -2.128 -2.140
-2.137 -2.140 -2.147 -2.152 -2.149 -2.160 -2.163 -2.168 -2.174 -2.170 -2.180 -2.175
-2.193 -2.184 -2.193 -2.194 -2.200 -2.216 -2.211 -2.216 -2.216 -2.226 -2.224 -2.231
-2.238 -2.238 -2.248 -2.247 -2.254 -2.254 -2.263 -2.263 -2.266 -2.269 -2.274 -2.278
-2.286 -2.294 -2.291 -2.299 -2.296 -2.307 -2.307 -2.311 -2.317 -2.325 -2.322 -2.330
-2.332 -2.337 -2.342 -2.344 -2.347 -2.351 -2.362 -2.366 -2.364 -2.374 -2.375 -2.383
-2.391 -2.384 -2.386 -2.398 -2.405 -2.400 -2.402 -2.410 -2.421 -2.423 -2.426 -2.429
-2.434 -2.434 -2.440 -2.446 -2.446 -2.457 -2.458 -2.460 -2.466 -2.464 -2.471 -2.475
-2.479 -2.492 -2.493 -2.493 -2.505 -2.505 -2.509 -2.508 -2.517 -2.518 -2.522 -2.531
-2.527 -2.535 -2.541 -2.543 -2.545 -2.550 -2.559 -2.557 -2.568 -2.564 -2.577 -2.577
-2.579 -2.583 -2.583 -2.584 -2.595 -2.604 -2.602 -2.608 -2.639 -2.693 -2.764 -2.826
3.382 3.632 3.658 3.653 3.646 -0.199 -2.560 -3.228 -3.345 -3.361 -3.369 -3.373
-3.375 -3.378 -3.387 -3.390 -3.392 -3.395 -3.401 -3.406 -3.408 -3.418 -3.419 -3.422
-3.426 -3.429 -3.435 -3.434 -3.440 -3.446 -3.449 -3.460 -3.460 -3.464 -3.469 -3.468
-3.474 -3.477 -3.481 -3.490 -3.495 -3.498 -3.496 -3.505 -3.509 -3.511 -3.518 -3.520
-3.527 -3.525 -3.535 -3.542 -3.542 -3.542 -3.549 -3.551 -3.555 -3.558 -3.567 -3.565
-3.575 -3.574 -3.581 -3.585 -3.582 -3.590 -3.600 -3.599 -3.605 -3.615 -3.617 -3.615
-3.617 -3.625 -3.629 -3.637 -3.638 -3.639 -3.645 -3.650 -3.654 -3.660 -3.663 -3.668
-3.673 -3.670 -3.676 -3.685 -3.686 -3.693 -3.697 -3.703 -3.701 -3.710 -3.715 -3.709
-3.724 -3.721 -3.726 -3.728 -3.736 -3.744 -3.745 -3.747 -3.757 -3.752 -3.759 -3.764
-3.767 -3.773 -3.777 -3.776 -3.783 -3.786 -3.797 -3.795 -3.802 -3.804 -3.807 -3.815
-3.818 -3.820 -3.830 -3.835 -3.830 -3.841 -3.845 -3.846 -3.847 -3.857 -3.861 -3.861
-3.859 -3.872 -3.878 -3.875 -3.884 -3.891 -3.893 -3.898 -3.897 -3.905 -3.914 -3.912
-3.917 -3.918 -3.925 -3.930 -3.931 -3.934 -3.943 -3.950 -3.952 -3.954 -3.958 -3.961
-3.966 -3.971 -3.970 -3.975 -3.983 -3.991 -3.992 -3.992 -3.999 -3.996 -4.004 -4.010
-4.018 -4.018 -4.017 -4.028 -4.027 -4.029 -4.040 -4.041 -4.041 -4.053 -4.059 -4.055
-4.063 -4.065 -4.078 -4.100 -4.116 -4.140 -4.162 -4.165 -4.177 -4.175 -4.181 -4.189
-4.190 -4.203 -4.199 -4.205 -4.211 -4.209 -4.215 -4.223 -4.228 -4.224 -4.226 -4.242
-4.240 -4.243 -4.246 -4.248 -4.264 -4.261 -4.268 -4.267 -4.271 -4.275 -4.285 -4.286
-4.296 -4.294 -4.298 -4.311 -4.306 -4.307 -4.308 -4.320 -4.327 -4.330 -4.336 -4.338
-4.339 -4.341 -4.345 -4.350 -4.356 -4.357 -4.362 -4.367 -4.376 -4.375 -4.384 -4.385
-4.383 -4.392 -4.396 -4.400 -4.404 -4.409 -4.408 -4.416 -4.422 -4.424 -4.431 -4.433
-4.438 -4.441 -4.450 -4.448 -4.452 -4.456 -4.463 -4.465 -4.462 -4.476 -4.479 -4.482
-4.485 -4.489 -4.489 -4.493 -4.499 -4.505 -4.514 -4.518 -4.518 -4.524 -4.524 -4.532
-4.534 -4.543 -4.541 -4.549 -4.548 -4.558 -4.555 -4.568 -4.571 -4.574 -4.575 -4.585
-4.587 -4.594 -4.595 -4.597 -4.597 -4.603 -4.613 -4.609 -4.619 -4.625 -4.627 -4.624
-4.634 -4.634 -4.647 -4.644 -4.648 -4.649 -4.654 -4.658 -4.663 -4.671 -4.675 -4.681
-4.682 -4.690 -4.690 -4.691 -4.702 -4.705 -4.708 -4.704 -4.717 -4.714 -4.723 -4.728
-4.733 -4.733 -4.740 -4.746 -4.750 -4.749 -4.752 -4.766 -4.765 -4.766 -4.773 -4.773
-4.782 -4.778 -4.788 -4.787 -4.796 -4.797 -4.805 -4.807 -4.811 -4.819 -4.820 -4.824
-4.833 -4.834 -4.835 -4.846 -4.845 -4.849 -4.854 -4.853 -4.861 -4.866 -4.873 -4.874
-4.876 -4.883 -4.882 -4.889 -4.894 -4.898 -4.902 -4.908 -4.909 -4.921 -4.921 -4.921
-4.924 -4.933 -4.930 -4.937 -4.938 -4.948 -4.954 -4.958 -4.958 -4.961 -4.966 -4.969
-4.978 -4.976 -4.983 -4.984 -4.993 -5.003 -4.997 -5.006 -5.007 -5.008 -5.015 -5.018
-5.022 -5.030 -5.036 -5.031 -5.039 -5.053 -5.049 -5.053 -5.060 -5.055 -5.066 -5.069
-5.077 -5.077 -5.083 -5.084 -5.088 -5.099 -5.102 -5.106 -5.108 -5.108 -5.113 -5.117
-5.120 -5.132 -5.131 -5.137 -5.141 -5.143 -5.147 -5.152 -5.155 -5.162 -5.163 -5.169
-5.183 -5.183 -5.184 -5.185 -5.184 -5.193 -5.195 -5.201 -5.204 -5.216 -5.213 -5.214
-5.220 -5.227 -5.234 -5.238 -5.238 -5.244 -5.252 -5.252 -5.252 -5.256 -5.261 -5.263
-5.275 -5.271 -5.282 -5.279 -5.292 -5.288 -5.290 -5.298 -5.306 -5.307 -5.312 -5.313
-5.318 -5.332 -5.325 -5.329 -5.335 -5.343 -5.335 -5.346 -5.349 -5.351 -5.363 -5.368
-5.372 -5.369 -5.373 -5.381 -5.384 -5.387 -5.395 -5.399 -5.405 -5.410 -5.404 -5.410
-5.419 -5.426 -5.423 -5.427 -5.437 -5.438 -5.444 -5.447 -5.450 -5.453 -5.457 -5.462
-5.463 -5.468 -5.476 -5.482 -5.480 -5.488 -5.484 -5.497 -5.499 -5.508 -5.506 -5.509
-5.517 -5.519 -5.527 -5.529 -5.534 -5.536 -5.543 -5.547 -5.551 -5.569 -5.606 -5.636
-5.673 -5.707 -5.723 -5.725 -5.733 -5.736 -5.740 -5.741 -5.748 -5.754 -5.756 -5.759
-5.766 -5.769 -5.775 -5.772 -5.781 -5.783 -5.791 -5.794 -5.800 -5.797 -5.801 -5.813
-5.813 -5.819 -5.825 -5.818 -5.828 -5.831 -5.836 -5.843 -5.842 -5.850 -5.853 -5.858
-5.860 -5.872 -5.866 -5.876 -5.878 -5.880 -5.882 -5.897 -5.895 -5.898 -5.903 -5.906
-5.911 -5.915 -5.919 -5.929 -5.931 -5.932 -5.936 -5.940 -5.944 -5.946 -5.951 -5.958
-5.964 -5.958 -5.968 -5.975 -5.980 -5.983 -5.981 -5.989 -5.996 -6.000 -6.002 -6.002
-6.010 -6.011 -6.016 -6.020 -6.026 -6.031 -6.034 -6.042 -6.038 -6.049 -6.047 -6.058
-6.058 -6.068 -6.066 -6.063 -6.069 -6.074 -6.081 -6.086 -6.094 -6.095 -6.101 -6.106
-6.103 -6.111 -6.118 -6.118 -6.125 -6.129 -6.136 -6.137 -6.142 -6.147 -6.150 -6.150
-6.150 -6.160 -6.163 -6.171 -6.160 -6.170 -6.184 -6.182 -6.180 -6.198 -6.198 -6.201
-6.201 -6.212 -6.208 -6.222 -6.227 -6.228 -6.233 -6.235 -6.236 -6.237 -6.245 -6.248
-6.253 -6.259 -6.264 -6.262 -6.267 -6.271 -6.274 -6.281 -6.290 -6.286 -6.290 -6.299
-6.302 -6.308 -6.306 -6.310 -6.321 -6.323 -6.325 -6.328 -6.330 -6.337 -6.341 -6.349
-6.345 -6.357 -6.360 -6.365 -6.368 -6.371 -6.374 -6.383 -6.382 -6.390 -6.393 -6.404
-6.403 -6.408 -6.417 -6.411 -6.416 -6.423 -6.423 -6.427 -6.427 -6.432 -6.444 -6.445
-6.456 -6.455 -6.459 -6.462 -6.465 -6.472 -6.478 -6.484 -6.482 -6.487 -6.485 -6.494
-6.502 -6.501 -6.504 -6.510 -6.522 -6.519 -6.530 -6.525 -6.527 -6.538 -6.534 -6.543
-6.544 -6.550 -6.553 -6.557 -6.562 -6.576 -6.572 -6.575 -6.580 -6.580 -6.591 -6.589
-6.602 -6.602 -6.602 -6.614 -6.613 -6.614 -6.623 -6.624 -6.637 -6.632 -6.637 -6.636
-6.645 -6.646 -6.653 -6.657 -6.656 -6.671 -6.671 -6.674 -6.676 -6.682 -6.685 -6.689
-6.694 -6.701 11.484 11.753 11.786 11.782 11.782 7.433 3.095 -1.246 -5.589 -9.940
-14.348 -18.738 -26.122 -23.055 -24.541 -21.160 -23.181 -25.652 -21.735 -26.521 -23.107 -23.029
-26.766 -20.707 -24.416 -27.054 -21.652 -20.326 -24.785 -24.930 -22.075 -27.672 -21.593 -22.256
-24.371 -28.291 -22.065 -22.126 -21.870 -23.605 -25.691 -20.347 -21.591 -24.120 -26.029 -22.710
-22.205 -23.794 -21.392 -21.006 -27.892 -25.621 -25.306 -22.746 -23.110 -23.073 -21.946 -21.829
-21.883 -20.948 -23.533 -26.840 -29.475 -21.692 -21.956 -25.313 -19.918 -20.992 -25.395 -27.603
-29.601 -24.106 -29.181 -23.947 -23.094 -23.206 -25.575 -21.681 -21.993 -28.224 -20.553 -22.247
-23.129 -22.478 -27.904 -31.180 -27.070 -22.227 -20.551 -24.915 -22.061 -21.953 -25.506 -22.925
-23.916 -28.895 -25.749 -23.798 -22.473 -24.019 -23.764 -24.362 -24.230 -22.832 -24.817 -21.587
-24.064 -22.193 -24.382 -22.798 -21.874 -23.225 -22.393 -27.590 -21.143 -21.569 -21.496 -23.913
-20.170 -21.306 -22.405 -22.394 -23.771 -22.833 -24.989 -23.802 -20.701 -23.675 -22.262 -22.071
-22.868 -20.286 -24.048 -26.706 -26.572 -22.007 -25.421 -24.126 -22.042 -23.050 -20.968 -21.261
-24.924 -23.006 -20.516 -22.329 -23.527 -22.306 -21.648 -21.000 -23.187 -23.500 -22.348 -20.531
-32.914 -22.277 -22.092 -22.404 -23.185 -21.738 -21.584 -21.747 -21.425 -26.751 -21.021 -21.114
-24.647 -22.285 -25.702 -22.302 -29.614 -21.081 -23.033 -20.736 -23.152 -23.150 -22.598 -29.768
-21.018 -21.110 -24.146 -26.888 -23.915 -24.335 -24.753 -23.727 -20.683 -25.334 -23.375 -22.189
-23.691 -22.261 -26.271 -22.557 -20.703 -24.627 -26.522 -25.013 -25.230 -22.387 -22.009 -21.829
-20.809 -21.251 -21.650 -21.037 -21.654 -23.133 -22.751 -21.592 -20.295 -23.299 -23.611 -22.495
-21.861 -23.053 -25.353 -21.687 -22.940 -22.976 -20.899 -30.221 -21.406 -22.078 -22.793 -25.028
